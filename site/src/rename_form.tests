// Renaming an order, through the page.
import test_tabs { BrowserTab, css, open_tab, wait }
import ./earlier_saves { open_in_each_version }
import ./entries { Entry }
import ./load { Load }
import ./order_book
import ./own_orders
import ./playing {
  alert, bays, carry, choose, confirm_deletion, go_to_bench, heading, link_to, piece, place_of,
  point_at, publish_as, reading, rename, start_bench_from,
}
import ./samples { row_of_three, three_quarters }
import ./storing { Save, open_bench, set_out, store_entry, stored, stored_entries, wrapped_row }

with test_tabs

fn wrap_as(tab: BrowserTab, load: Load) {
  set_out(tab, load)
  tab.click("Wrap it")
}

fn trio() -> Order { own_orders.publish("Trio", order_book.all[0].foreman_load()) }

fn open_form_for_trio() -> BrowserTab {
  tab = open_in_each_version(Save { own: [trio()] })
  for button in ["Orders", "Rename Trio"] { tab.click(button) }
  tab
}

fn field() -> Text { css(".rename-form input") }
fn places(tab: BrowserTab) -> List<Text?> { ["A", "B", "C"].map(name => place_of(tab, name)) }

test "a renamed order keeps its roll, draft, best, stars and delivery, also after a reload" {
  set_time_limit(120s)
  tab = open_bench(row_of_three())
  publish_as(tab, "Rwo")
  delivered = places(tab)
  wrap_as(tab, three_quarters())
  set_out(tab, row_of_three())
  tab.press_in(piece("C"), "right")
  rename(tab, "Rwo", " Row ")
  tab.click("Close")
  for is_reloaded in [false, true] {
    if is_reloaded { tab.reload() }
    expect heading(tab) == "Row" and tab.is_visible("Film: 2 yd 16 in")
    expect tab.is_visible("Your best: 13.8 in")
    expect tab.name_of(css(".best .stars")) == "3 of 3 stars" and reading(tab) == "6.0 in to spare"
  }

  tab.click("Put it back")
  expect reading(tab) == "13.8 in to spare"
  tab.click("Start over")
  expect places(tab) == delivered
}

test "a title may repeat, and a rename moves nothing, opens nothing and leaves the bench alone" {
  set_time_limit(120s)
  (drums, spooning) = (order_book.all[0], order_book.all[4])
  var save = Save {}
  for (title, packed, best) in [
    ("Trio", drums.foreman_load(), drums.foreman),
    ("Rwo", row_of_three(), three_quarters().poses()),
  ] {
    order = own_orders.publish(title, packed)
    save.own.push(order)
    save.leave_at(order, best)
    save.bests[order.id] = best
  }

  save.leave_at(spooning, spooning.foreman)
  tab = open_in_each_version(save)
  start_bench_from(tab, "Spooning")
  publish_as(tab, "Pews")
  rename(tab, "Rwo", "Trio")
  expect bays(tab) == ["1. Trio ★★★ 11.2 in", "2. Trio ★★★ 13.8 in", "3. Pews Waiting"]
  expect tab.texts(css(".totals")) == ["0 of 12 shipped · 0 of 36 stars · 0.0 in of film saved"]
  expect heading(tab) == "Pews"
  tab.click(css("button.bay", showing: "1. Trio"))
  tab.set_reduced_motion(true)
  for button in ["Wrap it", "Next order"] { tab.click(button) }
  expect heading(tab) == "Trio" and tab.is_visible("Your order 2 of 3")
  expect tab.is_visible("Your best: 13.8 in")
  go_to_bench(tab)
  expect tab.value("Title") == "Pews"
}

test "a refusal says why in the form, until the title is changed, and saves nothing" {
  set_time_limit(120s)
  tab = open_form_for_trio()
  before = stored(tab)
  for title in ["   ", "x".repeat(25)] {
    tab.type(field(), title)
    expect alert(tab) == ""
    tab.click("Save")
    expect tab.texts(css(".rename-form [role=alert]"))
      == ["An order needs a title of 1 to 24 characters."]
    expect tab.value(field()) == title and tab.is_focused(field()) and stored(tab) == before
  }
}

test "Escape, Cancel or saving the same title goes back to Orders, and saves nothing" {
  set_time_limit(120s)
  tab = open_form_for_trio()
  before = stored(tab)
  for (title, way_out) in [("Duo", "Escape"), ("Duo", "Cancel"), (" Trio ", "Save")] {
    expect tab.value(field()) == "Trio" and tab.is_focused(field())
    tab.type(field(), title)
    if way_out == "Escape" { tab.press("escape") } else { tab.click(way_out) }
    expect tab.count(field()) == 0 and bays(tab) == ["1. Trio Waiting"] and stored(tab) == before
    expect tab.is_focused("Rename Trio")
    tab.press("enter")
  }
}

test "Enter saves 24 letters, or a change of case, and the focus goes back to Rename" {
  set_time_limit(120s)
  title = each("x".repeat(24), "TRIO")
  tab = open_form_for_trio()
  tab.type(field(), title)
  tab.press("enter")
  expect tab.count(field()) == 0 and bays(tab) == ["1. {title} Waiting"]
  expect tab.is_focused("Rename {title}") and heading(tab) == "Three Drums"
}

fn copy_link(tab: BrowserTab) -> Text {
  tab.click(css(".clipboard button", text: "Copy link"))
  "/#{(tab.copied() else "").cut('#').1 else panic("no link was copied")}"
}

test "a link has the title that the order had when it was copied" {
  set_time_limit(120s)
  title = "Zoë & <b>#1</b> 100%?"
  tab = open_bench(row_of_three())
  publish_as(tab, "Rwo")
  delivered = places(tab)
  wrap_as(tab, row_of_three())
  earlier = copy_link(tab)
  rename(tab, "Rwo", title)
  tab.click("Close")
  later = copy_link(tab)
  choose(tab, "Spooning")
  tab.visit(later)
  expect heading(tab) == title and tab.is_visible("Your best: 8.0 in")
  expect tab.is_visible("Your order 1 of 1")
  for (link, shown, browser) in [(later, title, "new"), (earlier, "Rwo", "another")] {
    friend = open_tab(link, browser: browser)
    expect heading(friend) == shown and places(friend) == delivered
    expect friend.count(css(".best")) == 0
  }
}

test "an earlier link is a different order, and deleting either leaves the other as it was" {
  set_time_limit(120s)
  tab = open_in_each_version(wrapped_row(1))
  earlier = copy_link(tab)
  rename(tab, "Row 1", "Line")
  tab.visit(earlier)
  expect heading(tab) == "Row 1" and reading(tab) == "32.0 in short"
  tab.press_in(piece("C"), "left")
  tab.reload()
  expect heading(tab) == "Row 1" and reading(tab) == "30.0 in short"
  tab.click("Orders")
  expect bays(tab) == ["1. Line ★★★ 13.8 in", "2. Row 1 Waiting"]
  (deleted, left, tape) = each(
    ("Line", "1. Row 1 Waiting", "30.0 in short"),
    ("Row 1", "1. Line ★★★ 13.8 in", "13.8 in to spare"),
  )

  confirm_deletion(tab, "{deleted}")
  expect bays(tab) == [left]
  tab.click(css(".own .bay"))
  expect reading(tab) == tape
}

test "the bench publishes a new order under the old title, and opens the renamed one under the new" {
  set_time_limit(120s)
  tab = open_bench(row_of_three())
  publish_as(tab, "Rwo")
  rename(tab, "Rwo", "Row")
  tab.click("Write an order")
  expect tab.value("Title") == "Rwo"
  tab.click("Publish")
  expect heading(tab) == "Rwo" and tab.is_visible("Your order 2 of 2")
  go_to_bench(tab)
  publish_as(tab, "Row")
  expect heading(tab) == "Row" and tab.is_visible("Your order 1 of 2")
}

test "a rename that would make two orders the same is refused, and both are kept" {
  set_time_limit(120s)
  tab = open_in_each_version(wrapped_row(2))
  rename(tab, "Row 1", "Row 2")
  expect alert(tab) == "You already have this same order under that title. Choose another."
  tab.click("Cancel")
  expect bays(tab) == ["1. Row 1 ★★★ 13.8 in", "2. Row 2 Waiting"]
}

test "a tab carries on under a title that's given in another, with its layout, chalk and Undo" {
  set_time_limit(120s)
  order = trio()
  first = open_tab(link_to(order))
  first.click("Hint")
  delivered = place_of(first, "Pickles")
  first.press_in(piece("Pickles"), "left")
  (moved, chalk) = (place_of(first, "Pickles"), first.attribute(css(".chalk polygon"), "points"))
  expect moved != delivered and chalk is not none
  second = open_tab("/")
  rename(second, "Trio", "Three Tubs")
  expect heading(first) == "Three Tubs" and place_of(first, "Pickles") == moved
  expect first.attribute(css(".chalk polygon"), "points") == chalk
  first.click("Undo")
  expect place_of(first, "Pickles") == delivered
  wrap_as(first, order.foreman_load())
  first.click("Orders")
  for tab in [first, second] { expect bays(tab) == ["1. Three Tubs ★★★ 11.2 in"] }
  confirm_deletion(first, "Three Tubs")
  for tab in [first, second] {
    tab.reload()
    tab.click("Orders")
    expect heading(tab) == "Three Drums" and bays(tab) == []
  }

  expect stored_entries(first).map(entry => entry.fact) == [:opened]
}

test "the tab that renames the order it's playing keeps its chalk and Undo too" {
  set_time_limit(120s)
  tab = open_in_each_version(wrapped_row(1))
  tab.click("Hint")
  tab.press_in(piece("A"), "left")
  rename(tab, "Row 1", "Line")
  expect tab.attribute(css(".own .bay"), "aria-current") == "true"
  for button in ["Close", "Undo"] { tab.click(button) }
  expect reading(tab) == "13.8 in to spare" and tab.count(css(".chalk")) == 1
}

test "another tab's rename doesn't end a drag or a spin" {
  set_time_limit(120s)
  first = open_in_each_version(wrapped_row(1))
  second = open_tab("/")
  carry(first, (0, 200), (0, 400))
  rename(second, "Row 1", "Line")
  point_at(first, (0, 220))
  first.pointer_up()
  expect heading(first) == "Line" and place_of(first, "C") == "translate(0 220) rotate(0)"
  first.set_frame_rate(4)
  first.click("Wrap it")
  second.click("Close")
  rename(second, "Line", "Ell")
  wait(5s)
  expect heading(first) == "Ell" and first.count(css(".score")) == 1
}

test "a form whose order is deleted in another tab closes, and brings nothing back" {
  set_time_limit(120s)
  is_heard = each(true, false)
  tab = open_form_for_trio()
  tab.type(field(), "Duo")

  // Today's order is erased, and an earlier save's is marked as forgotten.
  deletion = Entry { id: trio().id, fact: :forgotten }
  for entry in stored_entries(tab) { tab.store(:local, entry.key(), none, is_heard: is_heard) }
  store_entry(tab, deletion, is_heard)
  if not is_heard { tab.click("Save") }
  expect tab.count(field()) == 0 and bays(tab) == [] and stored_entries(tab) == [deletion]
}
