import test_tabs { BrowserTab, css }
import ./storing { Save, open_saved }

with test_tabs

// The clipboard is at its fullest once an order has a best.
fn open_shipped(index: Int) -> BrowserTab {
  order = order_book.all[index]
  var save = Save { open_id: order.id }
  save.drafts[order.id] = order.foreman
  save.bests[order.id] = order.foreman
  open_saved(save)
}

test "the packing list is there on a large phone that's held sideways" {
  tab = open_shipped(11)
  tab.resize(932, 340)
  expect tab.bounding_box(css(".clipboard ul")).height > 30.0
}

test "every size of window has room for three items of the list, and shows the button" {
  set_time_limit(120s)
  tab = open_shipped(each(2, 11))
  for width in [340, 896, 897, 1600] {
    for height in [300, 400, 480, 540, 609, 769] {
      tab.resize(width, height)
      row = tab.bounding_boxes(css(".clipboard li"))[0]
      expect tab.bounding_box(css(".clipboard ul")).height >= 3.0 * row.height
      button = tab.bounding_box("Wrap it")
      expect button.y + button.height <= F64(height)
    }
  }
}
