import test_tabs { BrowserTab, css }
import ./load { Load }
import ./order_book
import ./playing { piece, wrap_and_wait }
import ./samples { row_order, row_orders }
import ./storing { Save, open_order, open_saved }

with test_tabs

// The stars on the shipping label, by "Your best" and in Orders, as they read without color.
fn rows_of_stars(tab: BrowserTab) -> List<Text> {
  tab.click("Orders")
  tab.texts(css(".stars"))
}

test "an earned star is solid, and an unearned one is hollow" {
  set_time_limit(120s)
  (inches_down, score, stars) = each((4, "2.7", "★☆☆"), (2, "6.0", "★★☆"), (0, "9.2", "★★★"))
  tab = open_order(0, order_book.all[0].foreman)
  for _ in 0..inches_down { tab.press_in(piece("Pickles"), "down") }
  wrap_and_wait(tab)
  expect tab.is_visible("Your best: {score} in") and rows_of_stars(tab) == [stars, stars, stars]
}

fn star_count(tab: BrowserTab, selector: Str, star: Str) -> Int {
  tab.texts(css(selector)).join("").split_text(star).list().size - 1
}

// The stars on the tape aren't a score's. They label its scale, where the needle shows the score.
test "whatever the score, the page has just as many solid and hollow stars as its scores call for" {
  set_time_limit(120s)
  order = each(order_book.all[0], row_order("Row 1"))
  var save = Save { open_id: order.id, own: row_orders(1) }
  var poses = copy order.foreman

  // These leave three stars, two and one.
  if order.title == "Row 1" {
    poses[2].at.x += 30 * each(0..3)
  } else {
    poses[2].at.y += 40 * each(0..3)
  }

  save.drafts[order.id] = poses
  tab = open_saved(save)
  wrap_and_wait(tab)
  tab.click("Orders")
  earned = order.stars_for(order.inspect(Load.of(order.items, poses) else panic("it fits")).spare)
  rows = tab.count(css("[aria-label='{earned} of 3 stars']"))
  expect rows >= 3 and star_count(tab, "body", "☆") == rows * (3 - earned)
  expect star_count(tab, "body", "★") - star_count(tab, ".tape", "★") == rows * earned
}
