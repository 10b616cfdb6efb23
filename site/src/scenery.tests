import test_tabs { css }
import ./order_book
import ./playing { open_order }

with test_tabs

test "the window's edge doesn't cut off the roll of film" {
  tab = open_order(11, order_book.all[11].delivered)
  tab.resize(1280, 800)
  tab.click("Hint")
  expect not tab.is_visible(css(".spool")) or tab.bounding_box(css(".spool")).x >= 0.0
}
