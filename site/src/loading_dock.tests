import test_tabs { css, open_tab, wait }
import ./playing {
  bays, choose, confirm_deletion, heading, link_to, open_order, open_saved, piece, place_of,
  stored_progress, wrap_and_wait,
}
import ./progress { Progress }
import ./pieces { Pose }
import ./samples { row_order, shelf_of }

with test_tabs

test "nothing has shipped at first" {
  tab = open_tab("/")
  tab.click("Orders")
  expect tab.texts(css(".totals")) == ["0 of 12 shipped · 0 of 36 stars · 0.0 in of film saved"]
  expect tab.count(css(".bays button"), showing: "Waiting") == 12
}

test "the dock adds up the best wraps" {
  var saved = Progress {}

  // These drums need 115.8 inches of 120, and the foreman's second load needs 120.0 of 131.
  saved.bests["three-drums"] = [Pose(-200, -100, 0), Pose(180, -100, 0), Pose(0, 254, 0)]
  saved.bests["elbow-room"] = order_book.all[1].foreman
  tab = open_saved(saved)
  tab.click("Orders")
  expect tab.texts(css(".totals")) == ["2 of 12 shipped · 4 of 36 stars · 15.2 in of film saved"]
  expect tab.count(css(".bays .earned")) == 4 and tab.count(css(".bays .film")) == 2
}

test "each order keeps its own layout, and Undo doesn't reach from one into another" {
  tab = open_tab("/")
  tab.press_in(piece("Pickles"), "left")
  choose(tab, "Closing Time")
  expect tab.count(css(".piece")) == 9 and tab.is_disabled("Undo")
  tab.reload()
  tab.focus(piece("Fern"))
  choose(tab, "Three Drums")
  expect place_of(tab, "Pickles") == "translate(150 410) rotate(0)"
}

test "leaving in the middle of a spin doesn't wrap the next order" {
  tab = open_order(0, order_book.all[0].foreman)
  tab.click("Wrap it")
  wait(1s)
  choose(tab, "The Cactus")
  wait(5s)
  expect tab.count(css(".score")) == 0 and tab.is_disabled("Wrap it")
}

test "every order can be wrapped in turn, and then the shift is over" {
  set_time_limit(120s)
  tab = open_saved(Progress { drafts: Map.of(order_book.all, order => (order.id, order.foreman)) })
  for i, order in order_book.all {
    expect tab.texts(css(".clipboard .name")) == order.items.map(item => item.name)
    wrap_and_wait(tab)
    tab.click(if i < 11 { "Next order" } else { "Clock out" })
  }

  expect tab.is_visible("That's a wrap!") and tab.has_text(css(".totals"), "36 of 36 stars")
}

test "the player's orders follow the twelve, with their own bests, and aren't in the totals" {
  var saved = Progress {}
  saved.record(row_order("Row 2"), [Pose(-200, 0, 0), Pose(0, 0, 0), Pose(221, 0, 0)])
  tab = open_saved(saved, own: shelf_of(2))
  tab.click("Orders")
  expect tab.texts(css("button.bay"))[11..]
    == ["12. Closing Time Waiting", "1. Row 1 Waiting", "2. Row 2 ★★☆ 5.9 in"]
  expect tab.name_of(css(".own .stars")) == "2 of 3 stars"
  expect tab.texts(css(".totals")) == ["0 of 12 shipped · 0 of 36 stars · 0.0 in of film saved"]
}

test "a player's order keeps its draft, and is still open after a reload" {
  tab = open_saved(Progress {}, own: shelf_of(2))
  choose(tab, "Row 2")
  tab.press_in(piece("C"), "left")
  tab.reload()
  expect heading(tab) == "Row 2" and tab.is_visible("Your order 2 of 2")
  expect place_of(tab, "C") == "translate(380 0) rotate(0)"
}

test "Next order goes through the player's orders, and the last has Clock out" {
  set_time_limit(120s)
  orders = [row_order("Row 1"), row_order("Row 2")]
  drafts = Map.of(orders, order => (order.id, order.foreman))
  tab = open_saved(Progress { current: orders[0].id, drafts }, own: shelf_of(2))
  for i, order in orders {
    expect heading(tab) == order.title
    wrap_and_wait(tab)
    tab.click(if i == 0 { "Next order" } else { "Clock out" })
  }

  expect tab.count(css(".own .earned")) == 6
}

test "Closing Time still ends the shift" {
  set_time_limit(120s)
  var saved = Progress {}
  saved.keep_draft("closing-time", order_book.all[11].foreman)
  tab = open_saved(saved, own: shelf_of(1))
  wrap_and_wait(tab)
  expect tab.texts(css(".actions button")) == ["Repack", "Clock out"]
}

test "Delete asks first, and takes just that order's draft and best" {
  set_time_limit(120s)
  var others = Progress {}
  for order in [order_book.all[0], row_order("Row 2")] {
    others.keep_draft(order.id, order.foreman)
    others.record(order, order.foreman)
  }

  doomed = row_order("Row 1")
  var saved = copy others
  saved.drafts[doomed.id] = doomed.foreman
  saved.record(doomed, doomed.foreman)
  tab = open_saved(saved, own: shelf_of(2))
  tab.click("Orders")
  tab.click("Delete Row 1")
  tab.click("Cancel")
  expect tab.count(css(".own .bay")) == 2 and stored_progress(tab, [doomed]) == saved
  confirm_deletion(tab, "Row 1")
  expect bays(tab) == ["1. Row 2 ★★★ 8.0 in"]
  expect stored_progress(tab, [doomed]) == others
  tab.click("Close")
  expect heading(tab) == "Row 2" and tab.is_visible("Your order 1 of 1")
}

test "each of the player's orders has its own link" {
  tab = open_saved(Progress {}, own: shelf_of(2))
  tab.click("Orders")
  tab.click(css(".own [aria-label='Row 2'] button", text: "Copy link"))
  expect (tab.copied() else "").ends_with(link_to(row_order("Row 2")))
}
