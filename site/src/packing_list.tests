import test_tabs { BrowserTab, css }
import ./playing { open_saved }
import ./progress { Progress }

with test_tabs

// The clipboard is at its fullest once an order has a best.
fn open_shipped(index: Int) -> BrowserTab {
  order = order_book.all[index]
  var saved = Progress { current: order.id }
  saved.drafts[order.id] = order.foreman
  saved.record(order, order.foreman)
  open_saved(saved)
}

test "the packing list is there on a large phone that's held sideways" {
  tab = open_shipped(11)
  tab.resize(932, 340)
  expect tab.bounding_box(css(".clipboard ul")).height > 30.0
}
