import test_tabs { css, open_tab }
import ./deeds { Deed, open_earlier_rows, perform }
import ./order_book
import ./playing { delete, heading, link_to, own_titles, piece, reading, verdict }
import ./samples { row_orders }
import ./storing { open_order }

with test_tabs

pub const warning = "Your changes couldn't be saved on this device."

test "a second wrap that can't be saved warns again, though the move before it doesn't" {
  set_time_limit(120s)
  tab = open_order(0, order_book.all[0].foreman)
  tab.set_reduced_motion(true)
  tab.set_storage_full(true)
  tab.click("Wrap it")
  expect tab.is_visible(warning)
  for button in ["Dismiss", "Repack"] { tab.click(button) }
  tab.press_in(piece("Pickles"), "down")
  expect not tab.is_visible(warning)
  tab.click("Wrap it")
  expect verdict(tab).starts_with("Shipped with 7.6 in left")
  expect tab.is_visible(warning) and tab.is_visible("Your best: 9.2 in")
}

test "each wrap, Publish, rename or link that can't be saved warns, whatever was dismissed before" {
  set_time_limit(120s)
  (deed, number) = each((Deed.wrap, 1), (Deed.publish, 3), (Deed.rename, 1), (Deed.follow, 3))
  tab = open_earlier_rows("cramped")
  tab.set_storage_full(true)
  for next in [number, number + 1] {
    expect perform(tab, deed, next) and tab.count(css("button", text: "Dismiss")) == 1
    expect tab.is_visible(warning)
    tab.click("Dismiss")
  }
}

test "deleting an order that's waiting for room warns again, and leaves the other to be saved" {
  set_time_limit(120s)
  tab = open_tab("/")
  tab.set_storage_full(true)
  for order in row_orders(2) { tab.visit(link_to(order)) }
  tab.click("Dismiss")
  expect not tab.is_visible(warning)
  delete(tab, "Row 1")
  expect tab.is_visible(warning)
  tab.click("Close")
  tab.set_storage_full(false)
  tab.press_in(piece("C"), "left")
  expect not tab.is_visible(warning)
  tab.reload()
  expect own_titles(tab) == ["1. Row 2"] and heading(tab) == "Row 2"
  expect reading(tab) == "30.0 in short"
}
