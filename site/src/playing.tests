// What a player does on the page, and reads from it. Positions are in ticks, as the stage's are.
import test_tabs { BoundingBox, BrowserTab, css, wait }
import ./order_codes
import ./orders { Order }

pub fn stage() -> Text { css("#stage") }
pub fn piece(name: Str) -> Text { css(".piece[aria-label='{name}']") }

pub fn place_of(tab: BrowserTab, name: Str) -> Text? { tab.attribute(piece(name), "transform") }

pub fn point_at(tab: BrowserTab, at: (Int, Int)) { tab.point_at(stage(), F64(at.0), F64(at.1)) }

// Drags, and keeps the button down.
pub fn carry(tab: BrowserTab, from: (Int, Int), to: (Int, Int)) {
  point_at(tab, from)
  tab.pointer_down()
  point_at(tab, to)
}

pub fn drag(tab: BrowserTab, from: (Int, Int), to: (Int, Int)) {
  carry(tab, from, to)
  tab.pointer_up()
}

pub fn reading(tab: BrowserTab) -> Text { tab.texts(css(".reading")).join("") }
pub fn verdict(tab: BrowserTab) -> Text { tab.texts(css(".verdict")).join("") }
pub fn heading(tab: BrowserTab) -> Text { tab.texts(css(".clipboard h2")).join("") }
pub fn listed(tab: BrowserTab) -> List<Text> { tab.texts(css(".clipboard li")) }
pub fn bays(tab: BrowserTab) -> List<Text> { tab.texts(css(".own .bay")) }

pub fn link_to(order: Order) -> Text { "/#order={order_codes.write(order)}" }

pub fn own_titles(tab: BrowserTab) -> List<Text> {
  tab.click("Orders")
  titles = tab.texts(css(".own .bay strong"))
  tab.click("Close")
  titles
}

// A browser's boxes can be out by a small part of a pixel.
pub fn is_inside(inner: BoundingBox, outer: BoundingBox) -> Bool {
  slack = 0.05
  inner.x >= outer.x - slack
    and inner.y >= outer.y - slack
    and inner.x + inner.width <= outer.x + outer.width + slack
    and inner.y + inner.height <= outer.y + outer.height + slack
}

// Puts the first order's drums on a triangle with sides of 19, 18.4 and 17.9 inches. With 56.8 for
// the arcs round them, that takes 112.1 inches of the roll's 120.
pub fn huddle_drums(tab: BrowserTab) {
  drag(tab, (-360, -230), (-200, -100))
  drag(tab, (400, -330), (180, -100))
  drag(tab, (170, 410), (0, 209))
}

pub fn wrap_and_wait(tab: BrowserTab) {
  tab.set_frame_rate(4)
  tab.click("Wrap it")
  wait(5s)
}

pub fn go_to_bench(tab: BrowserTab) {
  for button in ["Orders", "Write an order"] { tab.click(button) }
}

pub fn start_bench_from(tab: BrowserTab, title: Str) {
  go_to_bench(tab)
  tab.click("Start afresh")
  tab.click(css("button.bay", text: title))
}

// Fills in the form for a new item, and submits it.
pub fn add_item(tab: BrowserTab, name: Str, kind: Str, sizes: [Str]) {
  tab.click("Add item")
  tab.type("Name", name)
  tab.click(kind)
  for i, size in sizes { tab.type(css(".sizes label:nth-child({i + 1}) input"), size) }
  tab.click("Add")
}

pub fn alert(tab: BrowserTab) -> Text { tab.texts(css("[role=alert]")).join("") }

pub fn publish_as(tab: BrowserTab, title: Str) {
  tab.type("Title", title)
  tab.click("Publish")
}

// This leaves Orders open.
pub fn rename(tab: BrowserTab, from: Str, to: Str) {
  for button in ["Orders", "Rename {from}"] { tab.click(button) }
  tab.type(css(".rename-form input"), to)
  tab.click("Save")
}

// This leaves Orders open too.
pub fn delete(tab: BrowserTab, title: Str) {
  tab.click("Orders")
  confirm_deletion(tab, title)
}

// The same, for a tab that has Orders open already.
pub fn confirm_deletion(tab: BrowserTab, title: Str) {
  for target in ["Delete {title}", css(".confirm .danger")] { tab.click(target) }
}

pub fn choose(tab: BrowserTab, title: Str) {
  tab.click("Orders")
  tab.click(css("button.bay", showing: title))
}

// Slides a row's outer crates in from where they were delivered, and leaves C this many inches out.
pub fn close_row(tab: BrowserTab, gap: Int = 0) {
  for _ in 0..10 { tab.press_in(piece("A"), "right") }
  for _ in gap..10 { tab.press_in(piece("C"), "left") }
}

pub fn totals(tab: BrowserTab) -> Text {
  tab.click("Orders")
  shown = tab.texts(css(".totals"))[0]
  tab.click("Close")
  shown
}
