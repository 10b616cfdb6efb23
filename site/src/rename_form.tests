// Renaming an order, through the page.
import test_tabs { BrowserTab, css }
import ./load { Load }
import ./order_book
import ./own_orders
import ./pieces { Pose }
import ./playing {
  alert, heading, open_bench, open_saved, piece, place_of, publish_as, reading, save_of, set_out,
  start_bench_from,
}
import ./progress { Progress }
import ./samples { crates, row_of_three }
import ./shelf { Shelf }

with test_tabs

// The row's crates as three quarters of a square, which leaves 13.8 inches.
fn three_quarters() -> Load {
  crates(10, [Pose(-200, 0, 0), Pose(0, 0, 0), Pose(0, 200, 0)])
}

fn wrap_as(tab: BrowserTab, load: Load) {
  set_out(tab, load)
  tab.click("Wrap it")
}

// These two leave Orders open.
fn rename(tab: BrowserTab, from: Str, to: Str) {
  for button in ["Orders", "Rename {from}"] { tab.click(button) }
  tab.type(field(), to)
  tab.click("Save")
}

fn open_form_for_trio() -> BrowserTab {
  var own = Shelf {}
  _ = own.add(own_orders.publish("Trio", order_book.all[0].foreman_load()))
  tab = open_saved(Progress {}, own: own)
  for button in ["Orders", "Rename Trio"] { tab.click(button) }
  tab
}

fn field() -> Text { css(".rename-form input") }
fn bays(tab: BrowserTab) -> List<Text> { tab.texts(css(".own .bay")) }
fn places(tab: BrowserTab) -> List<Text?> { ["A", "B", "C"].map(name => place_of(tab, name)) }

test "a renamed order keeps its roll, draft, best, stars and delivery, also after a reload" {
  set_time_limit(120s)
  tab = open_bench(row_of_three())
  publish_as(tab, "Rwo")
  delivered = places(tab)
  wrap_as(tab, three_quarters())
  set_out(tab, row_of_three())
  tab.press_in(piece("C"), "right")
  rename(tab, "Rwo", " Row ")
  tab.click("Close")
  for is_reloaded in [false, true] {
    if is_reloaded { tab.reload() }
    expect heading(tab) == "Row" and tab.is_visible("Film: 2 yd 16 in")
    expect tab.is_visible("Your best: 13.8 in")
    expect tab.name_of(css(".best .stars")) == "3 of 3 stars" and reading(tab) == "6.0 in to spare"
  }

  tab.click("Put it back")
  expect reading(tab) == "13.8 in to spare"
  tab.click("Start over")
  expect places(tab) == delivered
}

test "a title may repeat, and a rename moves nothing, opens nothing and leaves the bench alone" {
  set_time_limit(120s)
  (drums, spooning) = (order_book.all[0], order_book.all[4])
  var saved = Progress {}, own = Shelf {}
  for (title, packed, best) in [
    ("Trio", drums.foreman_load(), drums.foreman),
    ("Rwo", row_of_three(), three_quarters().poses()),
  ] {
    order = own_orders.publish(title, packed)
    _ = own.add(order)
    saved.keep_draft(order.id, best)
    saved.record(order, best)
  }

  saved.keep_draft(spooning.id, spooning.foreman)
  tab = open_saved(saved, own: own)
  start_bench_from(tab, "Spooning")
  publish_as(tab, "Pews")
  rename(tab, "Rwo", "Trio")
  expect bays(tab) == ["1. Trio ★★★ 11.2 in", "2. Trio ★★★ 13.8 in", "3. Pews Waiting"]
  expect tab.texts(css(".totals")) == ["0 of 12 shipped · 0 of 36 stars · 0.0 in of film saved"]
  expect heading(tab) == "Pews"
  tab.click(css("button.bay", showing: "1. Trio"))
  tab.set_reduced_motion(true)
  for button in ["Wrap it", "Next order"] { tab.click(button) }
  expect heading(tab) == "Trio" and tab.is_visible("Your order 2 of 3")
  expect tab.is_visible("Your best: 13.8 in")
  for button in ["Orders", "Write an order"] { tab.click(button) }
  expect tab.value("Title") == "Pews"
}

test "a refusal says why in the form, until the title is changed, and saves nothing" {
  set_time_limit(120s)
  tab = open_form_for_trio()
  before = save_of(tab)
  for title in ["   ", "x".repeat(25)] {
    tab.type(field(), title)
    expect alert(tab) == ""
    tab.click("Save")
    expect tab.texts(css(".rename-form [role=alert]"))
      == ["An order needs a title of 1 to 24 characters."]
    expect tab.value(field()) == title and tab.is_focused(field()) and save_of(tab) == before
  }
}

test "Escape, Cancel or saving the same title goes back to Orders, and saves nothing" {
  set_time_limit(120s)
  tab = open_form_for_trio()
  before = save_of(tab)
  for (title, way_out) in [("Duo", "Escape"), ("Duo", "Cancel"), (" Trio ", "Save")] {
    expect tab.value(field()) == "Trio" and tab.is_focused(field())
    tab.type(field(), title)
    if way_out == "Escape" { tab.press("escape") } else { tab.click(way_out) }
    expect tab.count(field()) == 0 and bays(tab) == ["1. Trio Waiting"] and save_of(tab) == before
    expect tab.is_focused("Rename Trio")
    tab.press("enter")
  }
}

test "Enter saves 24 letters, or a change of case, and the focus goes back to Rename" {
  set_time_limit(120s)
  title = each("x".repeat(24), "TRIO")
  tab = open_form_for_trio()
  tab.type(field(), title)
  tab.press("enter")
  expect tab.count(field()) == 0 and bays(tab) == ["1. {title} Waiting"]
  expect tab.is_focused("Rename {title}") and heading(tab) == "Three Drums"
}
