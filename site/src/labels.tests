import test_tabs { BoundingBox, BrowserTab, css, open_tab }
import ./earlier_saves { open_in_each_version }
import ./orders { Order }
import ./own_orders
import ./playing { is_inside, link_to, listed, own_titles, start_bench_from }
import ./samples { row_order }
import ./storing { Save, stored }

fn title_boxes(tab: BrowserTab) -> List<BoundingBox> {
  tab.click("Orders")
  [tab.bounding_box(css(".clipboard h2")), tab.bounding_box(css(".own .bay strong"))]
}

test "a title of 22 line breaks takes the room of 22 spaces, and leaves the list in view"
    with test_tabs {
  set_time_limit(120s)
  tab = open_tab(link_to(row_order("a{"\n".repeat(22)}b")))
  spaced = open_tab(link_to(row_order("a{" ".repeat(22)}b")), browser: "other")
  list = tab.bounding_box(css(".clipboard ul"))
  expect tab.bounding_boxes(css(".clipboard li")).count(row => is_inside(row, list)) == 3
  expect is_inside(tab.bounding_box("Wrap it"), BoundingBox {
    x: 0,
    y: 0,
    width: 1280,
    height: 800,
  })

  expect title_boxes(tab) == title_boxes(spaced)
}

test "a saved order with line breaks keeps its best, and its link adds nothing" with test_tabs {
  order = row_order("a{"\n".repeat(22)}b")
  var save = Save { own: [order] }
  save.bests[order.id] = order.foreman
  tab = open_in_each_version(save)
  tab.visit(link_to(order))
  expect tab.is_visible("Your best: 8.0 in") and own_titles(tab) == ["1. a b"]
}

// A row whose title and first name each have this in their middle.
fn row_with(gap: Str) -> Order {
  var row = row_order("Row")
  row.items[0].name = Label("c{gap.repeat(4)}d")
  own_orders.assemble("a{gap.repeat(4)}b", row.items, row.foreman, row.delivered)
}

// All that's shown, told to a screen reader, or put in a field, and the room that it takes.
fn looks(tab: BrowserTab) -> Text {
  labeled = tab.count(css("[aria-label*='a    b'], [aria-label*='c    d']"))
  sizes =
    tab.bounding_boxes(css("h2, strong, .name, svg text")).map(box => "{box.width} {box.height}")
  "{tab.screen()} {labeled} {sizes.join(" ")}"
}

fn tour(gap: Str, browser: Str) -> List<Text> {
  tab = open_tab(link_to(row_with(gap)), browser: browser)
  var seen = List<Text>()
  for target in [
    "Hint",
    "Orders",
    css("[aria-label^=Delete]"),
    "Cancel",
    css("[aria-label^=Rename]"),
    "Cancel",
    "Write an order",
    "Start afresh",
    css("button.bay:last-child"),
    css("[aria-label^='Change c']"),
  ] {
    tab.click(target)
    seen.push(looks(tab))
  }

  seen
}

test "on every screen, each kind of line break in a title or a name is just like a space"
    with test_tabs {
  set_time_limit(120s)
  line_break = each("\n", "\r", "\r\n", "\u{b}", "\u{c}", "\u{85}", "\u{2028}", "\u{2029}")
  expect tour(line_break, "broken") == tour(" ", "spaced")
}

test "a form that's saved as it was shown leaves the line breaks alone" with test_tabs {
  set_time_limit(120s)
  tab = open_tab(link_to(row_with("\n")))
  start_bench_from(tab, "a b")
  before = stored(tab)
  tab.click(css("[aria-label^='Change c']"))
  expect tab.value("Name") == "c    d"
  for target in ["Save", "Orders", css("[aria-label^=Rename]")] { tab.click(target) }
  expect tab.value(css(".rename-form input")) == "a    b"
  tab.click("Save")
  expect stored(tab) == before
}

test "two names that are shown alike are still two items" with test_tabs {
  var row = row_order("Row")
  row.items[0].name = "a\nb"
  row.items[1].name = "a b"
  tab = open_tab(link_to(own_orders.assemble("Row", row.items, row.foreman, row.delivered)))
  start_bench_from(tab, "Row")
  tab.click(css("li:nth-child(2) [aria-label^=Change]"))
  for control in ["Spike the top left", "Save"] { tab.click(control) }
  expect listed(tab) == ["a b Steady", "a b 1 bare corner", "C Steady"]
  tab.click(css("li:nth-child(1) [aria-label^=Remove]"))
  expect listed(tab) == ["a b 1 bare corner", "C Steady"]
}
