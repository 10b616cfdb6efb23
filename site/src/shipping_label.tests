import test_tabs { BrowserTab, css }
import ./order_book
import ./playing { open_order, piece, wrap_and_wait }

with test_tabs

// The stars on the shipping label, by "Your best" and in Orders, as they read without color.
fn rows_of_stars(tab: BrowserTab) -> List<Text> {
  tab.click("Orders")
  tab.texts(css(".stars"))
}

test "an earned star is solid, and an unearned one is hollow" {
  set_time_limit(120s)
  (inches_down, score, stars) = each((4, "2.7", "★☆☆"), (2, "6.0", "★★☆"), (0, "9.2", "★★★"))
  tab = open_order(0, order_book.all[0].foreman)
  for _ in 0..inches_down { tab.press_in(piece("Pickles"), "down") }
  wrap_and_wait(tab)
  expect tab.is_visible("Your best: {score} in") and rows_of_stars(tab) == [stars, stars, stars]
}
