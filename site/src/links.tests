import test_tabs { css, open_tab, wait }
import ./earlier_saves { open_in_each_version }
import ./order_book
import ./own_orders
import ./pieces { Pose }
import ./playing { choose, delete, heading, link_to, own_titles, piece, place_of, reading }
import ./samples { near_misses, row_of_three, row_order, row_orders, rows }
import ./storing { Save, stored }

with test_tabs

test "a link opens the order in a new browser, as it was delivered and with no progress" {
  set_time_limit(120s)
  order = own_orders.publish("Zoë & <b>#1</b> 100%?", row_of_three())
  var save = Save { own: [order] }
  save.leave_at(order, order.foreman)
  save.bests[order.id] = order.foreman
  author = open_in_each_version(save)
  expect author.is_visible("Your best: 8.0 in")
  author.click("Copy link")
  address = author.copied() else panic("nothing was copied")
  expect author.is_visible("Link copied")
  expect address.starts_with("http") and address.ends_with(link_to(order))

  friend = open_tab(link_to(order), browser: "friend")
  expect heading(friend) == "Zoë & <b>#1</b> 100%?" and friend.count(css(".best")) == 0
  for i, pose in order.delivered {
    expect place_of(friend, Str(order.items[i].name))
      == "translate({pose.at.x} {pose.at.y}) rotate({pose.degrees()})"
  }
}

test "a reload doesn't open the link again" {
  tab = open_tab(link_to(row_order("Row")))
  expect tab.address() == "/" and heading(tab) == "Row"
  choose(tab, "Spooning")
  tab.reload()
  expect heading(tab) == "Spooning"
}

test "a link to an order that's kept opens that one, with its progress and its delivery" {
  var save = Save { own: row_orders(1) }
  save.bests[row_order("Row 1").id] = [Pose(-200, 0, 0), Pose(0, 0, 0), Pose(0, 200, 0)]
  tab = open_in_each_version(save)
  tab.click("Orders")
  tab.visit(link_to(Order { ..row_order("Row 1"), delivered: rows(1, 10, 30).poses() }))
  expect tab.is_visible("Your best: 13.8 in") and reading(tab) == "32.0 in short"
  expect own_titles(tab) == ["1. Row 1"]
}

fn bad_links() -> List<Text> {
  pews = own_orders.publish("Pews", order_book.all[4].foreman_load())
  var overlap = copy pews, large = copy pews, spiked = copy pews
  overlap.foreman[3] = pews.foreman[0]
  large.items[2].shape = :drum(25)
  spiked.items[0].sharp_corners = [2, 3, 4]
  loose = Order { ..pews, foreman: near_misses()[0].poses }
  whole = link_to(pews)
  [overlap, loose, large, spiked].map(link_to)
    + [whole[..whole.size / 2], "/#order=%E0%", "/#order="]
}

test "a bad link says so, leaves the save as it was, and play goes on" {
  set_time_limit(120s)
  tab = open_in_each_version(Save { open_id: "elbow-room", own: row_orders(1) })
  before = stored(tab)
  tab.visit(bad_links()[each(0..7)])
  expect tab.is_visible("This order can't be opened") and stored(tab) == before
  tab.press_in(piece("Glue"), "down")
  expect place_of(tab, "Glue") == "translate(350 -480) rotate(0)"
  tab.reload()
  expect not tab.is_visible("This order can't be opened")
}

test "a bad link's message goes by itself, unless it came while the tab was hidden" {
  is_hidden = each(false, true)
  tab = open_tab("/")
  if is_hidden { tab.hide() }
  tab.visit("/#order=unreadable")
  if is_hidden { tab.show() }
  expect tab.is_visible("This order can't be opened")
  wait(if is_hidden { 15s } else { 11s })
  expect tab.is_visible("This order can't be opened") == is_hidden
}

test "at fifty, a link to a new order is refused, and a link to one of them opens it" {
  set_time_limit(120s)
  tab = open_in_each_version(Save { own: row_orders(50) })
  before = stored(tab)
  tab.visit(link_to(row_order("Row 51")))
  expect tab.has_text(css(".toast"), "Your list of orders is full") and stored(tab) == before
  tab.visit(link_to(row_order("Row 7")))
  expect heading(tab) == "Row 7" and tab.is_visible("Your order 7 of 50")
}

test "deleting an order sends both its tabs to Three Drums, and its link then starts it afresh" {
  set_time_limit(120s)
  order = row_order("Row 1")
  var save = Save { own: row_orders(1) }
  save.leave_at(order, order.foreman)
  save.bests[order.id] = order.foreman
  first = open_in_each_version(save)
  second = open_tab(link_to(order))
  if each(true, false) { second.click("Wrap it") } else { second.press_in(piece("C"), "down") }
  delete(first, "Row 1")
  first.click("Close")
  for tab in [first, second] {
    expect heading(tab) == "Three Drums" and tab.is_disabled("Undo")
  }

  for tab in [first, second] {
    tab.reload()
    expect heading(tab) == "Three Drums" and own_titles(tab) == []
  }

  second.visit(link_to(order))
  expect reading(second) == "32.0 in short" and second.count(css(".best")) == 0
}

test "a tab that missed a deletion brings back neither the order nor its draft" {
  tab = open_tab(link_to(row_order("Row")))
  for key in tab.stored_keys(:local) { tab.store(:local, key, none, is_heard: false) }
  tab.press_in(piece("C"), "left")
  tab.reload()
  expect heading(tab) == "Three Drums"
  tab.visit(link_to(row_order("Row")))
  expect reading(tab) == "32.0 in short"
}

data Unwilling {}

Unwilling is Copier {
  fn write(self, text: Str) -> Copier.write { :refused }
}

test "if copying fails, the address is shown" with Copier = Unwilling {} {
  tab = open_tab(link_to(row_order("Row")))
  tab.click("Copy link")
  expect tab.value(css("textarea")).ends_with(link_to(row_order("Row")))
  expect not tab.is_visible("Link copied")
}
