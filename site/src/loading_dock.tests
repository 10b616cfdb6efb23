import test_tabs { css, open_tab, wait }
import ./earlier_saves { open_in_each_version }
import ./pieces { Pose }
import ./playing {
  bays, choose, confirm_deletion, heading, link_to, piece, place_of, reading, wrap_and_wait,
}
import ./samples { row_order, row_orders }
import ./storing { Save, changes, open_order, stored, stored_entries }

with test_tabs

test "nothing has shipped at first" {
  tab = open_tab("/")
  tab.click("Orders")
  expect tab.texts(css(".totals")) == ["0 of 12 shipped · 0 of 36 stars · 0.0 in of film saved"]
  expect tab.count(css(".bays button"), showing: "Waiting") == 12
}

test "the dock adds up the best wraps" {
  var save = Save {}

  // These drums need 115.8 inches of 120, and the foreman's second load needs 120.0 of 131.
  save.bests["three-drums"] = [Pose(-200, -100, 0), Pose(180, -100, 0), Pose(0, 254, 0)]
  save.bests["elbow-room"] = order_book.all[1].foreman
  tab = open_in_each_version(save)
  tab.click("Orders")
  expect tab.texts(css(".totals")) == ["2 of 12 shipped · 4 of 36 stars · 15.2 in of film saved"]
  expect tab.count(css(".bays .earned")) == 4 and tab.count(css(".bays .film")) == 2
}

test "each order keeps its own layout, and Undo doesn't reach from one into another" {
  tab = open_tab("/")
  tab.press_in(piece("Pickles"), "left")
  choose(tab, "Closing Time")
  expect tab.count(css(".piece")) == 9 and tab.is_disabled("Undo")
  tab.reload()
  tab.focus(piece("Fern"))
  choose(tab, "Three Drums")
  expect place_of(tab, "Pickles") == "translate(150 410) rotate(0)"
}

test "leaving in the middle of a spin doesn't wrap the next order" {
  tab = open_order(0, order_book.all[0].foreman)
  tab.click("Wrap it")
  wait(1s)
  choose(tab, "The Cactus")
  wait(5s)
  expect tab.count(css(".score")) == 0 and tab.is_disabled("Wrap it")
}

test "every order can be wrapped in turn, and then the shift is over" {
  set_time_limit(120s)
  tab = open_in_each_version(Save {
    drafts: Map.of(order_book.all, order => (order.id, order.foreman)),
  })

  for i, order in order_book.all {
    expect tab.texts(css(".clipboard .name")) == order.items.map(item => Text(item.name))
    wrap_and_wait(tab)
    tab.click(if i < 11 { "Next order" } else { "Clock out" })
  }

  expect tab.is_visible("That's a wrap!") and tab.has_text(css(".totals"), "36 of 36 stars")
}

test "the player's orders follow the twelve, with their own bests, and aren't in the totals" {
  var save = Save { own: row_orders(2) }
  save.bests[row_order("Row 2").id] = [Pose(-200, 0, 0), Pose(0, 0, 0), Pose(221, 0, 0)]
  tab = open_in_each_version(save)
  tab.click("Orders")
  expect tab.texts(css("button.bay"))[11..]
    == ["12. Closing Time Waiting", "1. Row 1 Waiting", "2. Row 2 ★★☆ 5.9 in"]
  expect tab.name_of(css(".own .stars")) == "2 of 3 stars"
  expect tab.texts(css(".totals")) == ["0 of 12 shipped · 0 of 36 stars · 0.0 in of film saved"]
}

test "a player's order keeps its draft, and is still open after a reload" {
  tab = open_in_each_version(Save { own: row_orders(2) })
  choose(tab, "Row 2")
  tab.press_in(piece("C"), "left")
  tab.reload()
  expect heading(tab) == "Row 2" and tab.is_visible("Your order 2 of 2")
  expect place_of(tab, "C") == "translate(380 0) rotate(0)"
}

test "Next order goes through the player's orders, and the last has Clock out" {
  set_time_limit(120s)
  orders = [row_order("Row 1"), row_order("Row 2")]
  drafts = Map.of(orders, order => (order.id, order.foreman))
  tab = open_in_each_version(Save { open_id: orders[0].id, drafts, own: row_orders(2) })
  for i, order in orders {
    expect heading(tab) == Str(order.title)
    wrap_and_wait(tab)
    tab.click(if i == 0 { "Next order" } else { "Clock out" })
  }

  expect tab.count(css(".own .earned")) == 6
}

test "Closing Time still ends the shift" {
  set_time_limit(120s)
  var save = Save { own: row_orders(1) }
  save.leave_at(order_book.all[11], order_book.all[11].foreman)
  tab = open_in_each_version(save)
  wrap_and_wait(tab)
  expect tab.texts(css(".actions button")) == ["Repack", "Clock out"]
}

test "Delete asks first, and takes just that order's draft and best" {
  set_time_limit(120s)
  var save = Save { own: row_orders(2) }
  for order in [order_book.all[0]] + row_orders(2) {
    save.leave_at(order, order.foreman)
    save.bests[order.id] = order.foreman
  }

  tab = open_in_each_version(save)
  before = stored(tab)
  for button in ["Orders", "Delete Row 1", "Cancel"] { tab.click(button) }
  expect bays(tab).size == 2 and stored(tab) == before
  confirm_deletion(tab, "Row 1")
  expect bays(tab) == ["1. Row 2 ★★★ 8.0 in"]
  expect tab.texts(css(".totals")) == ["1 of 12 shipped · 3 of 36 stars · 9.2 in of film saved"]

  // Its own entries go, and nothing else changes, except that an earlier save's order is marked.
  id = row_order("Row 1").id
  kinds = if before.has("orders") { "forgotten" } else { "draft order wrap/80" }
  expect changes(before, stored(tab)).map(change => change.0).sorted()
    == kinds.words().list().map(kind => "entry/{kind}/{id}")
  expect stored_entries(tab).all(entry => entry.id != id or entry.fact == :forgotten)
  tab.click("Close")
  expect heading(tab) == "Row 2" and tab.is_visible("Your order 1 of 1")
  expect reading(tab) == "8.0 in to spare"
  choose(tab, "Three Drums")
  expect reading(tab) == "9.2 in to spare"
}

test "each of the player's orders has its own link" {
  tab = open_in_each_version(Save { own: row_orders(2) })
  tab.click("Orders")
  tab.click(css(".own [aria-label='Row 2'] button", text: "Copy link"))
  expect (tab.copied() else "").ends_with(link_to(row_order("Row 2")))
}
