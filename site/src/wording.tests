import test_tabs { BoundingBox, BrowserTab, css, open_tab }
import ./items { Item }
import ./load { Load }
import ./order_codes
import ./pieces { Pose }
import ./playing { is_inside, link_to, open_saved, own_titles }
import ./progress { Progress }
import ./samples { row_order }
import ./shelf { Shelf }

test "the verdict blames the film only if it won't reach" {
  // The crate is 40 inches round.
  crate = Item { name: "Crate", shape: :crate(10, 10), sharp_corners: [1] }
  load = Load.of([crate], [Pose(0, 0, 0)]) else panic("it fits")
  expect verdict(inspection.inspect(load, 400)) == "Not yet: 1 corner is bare."
  expect verdict(inspection.inspect(load, 399))
    == "Not yet: the film won't reach, 1 corner is bare."
}

fn title_boxes(tab: BrowserTab) -> List<BoundingBox> {
  tab.click("Orders")
  [tab.bounding_box(css(".clipboard h2")), tab.bounding_box(css(".own .bay strong"))]
}

test "a title of 22 line breaks takes the room of 22 spaces, and leaves the list in view"
    with test_tabs {
  set_time_limit(120s)
  tab = open_tab(link_to(row_order("a{"\n".repeat(22)}b")))
  spaced = open_tab(link_to(row_order("a{" ".repeat(22)}b")), browser: "other")
  list = tab.bounding_box(css(".clipboard ul"))
  expect tab.bounding_boxes(css(".clipboard li")).count(row => is_inside(row, list)) == 3
  expect is_inside(tab.bounding_box("Wrap it"), BoundingBox {
    x: 0,
    y: 0,
    width: 1280,
    height: 800,
  })

  expect title_boxes(tab) == title_boxes(spaced)
}

test "a saved order with line breaks keeps its best, and its link adds nothing" with test_tabs {
  order = row_order("a{"\n".repeat(22)}b")
  var saved = Progress {}
  saved.record(order, order.foreman)
  tab = open_saved(saved, own: Shelf { codes: [order_codes.write(order)] })
  tab.visit(link_to(order))
  expect tab.is_visible("Your best: 8.0 in") and own_titles(tab) == ["1. a b"]
}
