import json
import random
import test_tabs { BrowserTab, css, open_tab }
import ./deeds { Deed, open_earlier_rows, perform, survey }
import ./earlier_saves { open_in_each_version, store_earlier_title }
import ./playing {
  bays, carry, choose, close_row, confirm_deletion, heading, link_to, own_titles, piece, place_of,
  point_at, reading, rename, verdict,
}
import ./samples { row_order }
import ./save_warning { warning }
import ./storing { open_empty_browser, open_order, store_entry, stored_entries, wrapped_row }

with test_tabs

test "a move or an undo in a tab that was left open doesn't erase the work done in another" {
  left_open = open_tab("/")
  left_open.press_in(piece("Molasses"), "left")
  other = open_tab("/")
  other.press_in(piece("Pickles"), "left")
  left_open.press(each("left", "ctrl+z"))
  other.reload()
  expect place_of(other, "Pickles") == "translate(150 410) rotate(0)"
}

test "another tab's move ends a drag, but its work on another order doesn't" {
  (dragging, other) = (open_tab("/"), open_tab("/"))
  (step, place) = each((Step.slide_last, "150 410"), (Step.change_order, "0 400"))
  carry(dragging, (170, 410), (300, 300))
  take_step(other, step)
  point_at(dragging, (0, 400))
  dragging.pointer_up()
  expect place_of(dragging, "Pickles") == "translate({place}) rotate(0)"
}

test "a layout from another tab is never spun in place of the one that was wrapped" {
  wrapping = open_order(0, order_book.all[0].foreman)
  other = open_tab("/")
  wrapping.click("Wrap it")
  other.click("Start over")
  expect verdict(wrapping) == "Not yet: the film won't reach."
  expect wrapping.is_visible("Your best: 9.2 in")
}

test "a move that couldn't be saved is kept, and is saved once there's room" {
  tab = open_tab("/")
  tab.set_storage_full(true)
  for step in [Step.slide_last, :change_order, :change_order] { take_step(tab, step) }
  tab.set_storage_full(false)
  for step in [Step.slide_first, :reload] { take_step(tab, step) }
  expect place_of(tab, "Pickles") == "translate(150 410) rotate(0)"
}

test "an order that came while storage was full is saved with the next move, with its title and best" {
  set_time_limit(120s)
  tab = open_tab("/")
  tab.set_storage_full(true)
  tab.visit(link_to(row_order("Row 1")))
  close_row(tab)
  tab.click("Wrap it")
  rename(tab, "Row 1", "Mine")
  expect tab.is_visible(warning)
  tab.click("Close")
  tab.set_storage_full(false)
  choose(tab, "Three Drums")
  tab.press_in(piece("Pickles"), "left")
  expect not tab.is_visible(warning)
  tab.reload()
  expect place_of(tab, "Pickles") == "translate(150 410) rotate(0)"
  tab.click("Orders")
  expect bays(tab) == ["1. Mine ★★★ 8.0 in"]
}

test "whatever waited for room is saved with the next change, as if there had always been room" {
  set_time_limit(120s)
  last = each(Deed.all)
  var dice = random.new(Int(last) + 10 * each(0..2))
  (cramped, roomy) = (open_earlier_rows("cramped"), open_earlier_rows("roomy"))
  for tab in [cramped, roomy] { perform(tab, :follow, 3) }
  cramped.set_storage_full(true)
  for _ in 0..8 {
    (deed, number) = (Deed.all[dice.below(Deed.all.size)], 2 + dice.below(3))
    for tab in [cramped, roomy] { perform(tab, deed, number) }
  }

  cramped.set_storage_full(false)
  for tab in [cramped, roomy] { expect perform(tab, last, 1) }
  expect not cramped.is_visible(warning)
  cramped.reload()
  expect survey(cramped) == survey(roomy)
}

test "a better wrap replaces the stored one, but not until there's room for it" {
  set_time_limit(120s)
  is_full = each(true, false)
  tab = open_order(0, order_book.all[0].foreman)
  tab.press_in(piece("Pickles"), "down")
  tab.click("Wrap it")
  tab.set_storage_full(is_full)
  tab.reload()
  tab.press_in(piece("Pickles"), "up")
  tab.click("Wrap it")
  tab.reload()
  expect tab.is_visible(if is_full { "Your best: 7.6 in" } else { "Your best: 9.2 in" })
  expect stored_entries(tab).count(entry => entry.fact is :wrap(_, _)) == 1
}

test "a layout that was waiting gives way to another tab's later one, but a wrap still counts" {
  set_time_limit(120s)
  cramped = open_order(0, order_book.all[0].foreman)
  other = open_tab("/")
  cramped.set_storage_full(true)
  cramped.press_in(piece("Pickles"), "down")
  cramped.click("Wrap it")
  cramped.set_storage_full(false)
  for _ in 0..2 { other.press_in(piece("Pickles"), "down") }
  cramped.click("Sound")
  other.reload()
  for tab in [cramped, other] {
    expect reading(tab) == "6.0 in to spare" and tab.is_visible("Your best: 7.6 in")
  }
}

test "what was waiting goes with its order, if another tab deletes that" {
  set_time_limit(120s)
  cramped = open_earlier_rows("shared")
  other = open_tab("/", browser: "shared")
  cramped.set_storage_full(true)
  for deed in [Deed.wrap, :slide, :rename] { perform(cramped, deed, 1) }
  cramped.set_storage_full(false)
  for deed in [Deed.delete, :follow] { perform(other, deed, 1) }
  cramped.click("Sound")
  expect survey(other)[2] == "Row 1 Waiting translate(400 0) rotate(0)"
}

test "an entry that can't be read spoils no other" {
  tab = open_tab("/")
  tab.press_in(piece("Pickles"), "left")
  tab.store(:local, "entry/draft/elbow-room", "not json")
  tab.reload()
  expect place_of(tab, "Pickles") == "translate(150 410) rotate(0)"
}

test "a title that couldn't be saved is kept, and is saved once there's room" {
  set_time_limit(120s)
  tab = open_in_each_version(wrapped_row(2))
  tab.set_storage_full(true)
  rename(tab, "Row 1", "Line")
  tab.click("Close")
  tab.set_storage_full(false)
  rename(tab, "Row 2", "Other")
  tab.reload()
  tab.click("Orders")
  expect bays(tab) == ["1. Line ★★★ 13.8 in", "2. Other Waiting"]
}

test "a link or a rename goes by a title that the tab hasn't yet heard of" {
  set_time_limit(120s)
  tab = open_in_each_version(wrapped_row(2))

  // The other tab may have an earlier version of the page.
  if each(true, false) {
    store_earlier_title(tab, row_order("Row 1"), "Line", is_heard: false)
  } else {
    store_entry(tab, Entry { id: row_order("Row 1").id, fact: :titled("Line") }, is_heard: false)
  }

  if each(true, false) {
    tab.visit(link_to(row_order("Line")))
    tab.click("Orders")
    expect bays(tab) == ["1. Line ★★★ 13.8 in", "2. Row 2 Waiting"]
  } else {
    rename(tab, "Row 2", "Other")
    expect bays(tab) == ["1. Line ★★★ 13.8 in", "2. Other Waiting"]
  }
}

// Leaves First and Second wrapped, and Row open with a move made. All three came from one link.
fn rename_two_rows(tab: BrowserTab) {
  for (gap, title) in [(0, "First"), (2, "Second")] {
    tab.visit(link_to(row_order("Row")))
    close_row(tab, gap: gap)
    tab.click("Wrap it")
    rename(tab, "Row", title)
    tab.click("Close")
  }

  tab.visit(link_to(row_order("Row")))
  tab.press_in(piece("C"), "left")
}

// The page stored this in January 2027, after `rename_two_rows`. It stands for the saves that
// players have, so it's never written again.
const renamed_rows: [u8] = embed "golden/renamed_rows.json"

test "three orders from one link each keep their own title, draft, best and place" {
  set_time_limit(120s)
  tab = open_empty_browser()
  if each("golden", "played") == "golden" {
    for key, text in json.decode<Map<Text, Text>>(renamed_rows.utf8_lossy()) {
      tab.store(:local, key, text)
    }
  } else {
    rename_two_rows(tab)
  }

  tab.visit("/")
  expect heading(tab) == "Row" and reading(tab) == "30.0 in short"
  tab.click("Orders")
  expect bays(tab) == ["1. First ★★★ 8.0 in", "2. Second ★★☆ 4.0 in", "3. Row Waiting"]
  confirm_deletion(tab, "First")
  tab.click("Close")
  rename(tab, "Row", "Third")
  tab.visit(link_to(row_order("Row")))
  tab.reload()
  expect heading(tab) == "Row" and reading(tab) == "32.0 in short" and tab.count(css(".best")) == 0
  tab.click("Orders")
  expect bays(tab) == ["1. Second ★★☆ 4.0 in", "2. Third Waiting", "3. Row Waiting"]
}

test "the sound's switch waits for room too, and is saved with the next move" {
  tab = open_tab("/")
  tab.set_storage_full(true)
  tab.click("Sound")
  expect tab.is_visible(warning)
  tab.click("Dismiss")
  tab.set_storage_full(false)
  tab.press_in(piece("Pickles"), "left")
  tab.reload()
  expect tab.attribute("Sound", "aria-pressed") == "false" and not tab.is_visible(warning)
  expect place_of(tab, "Pickles") == "translate(150 410) rotate(0)"
}

test "a tab whose storage is cleared goes to Three Drums, and its link then starts afresh" {
  set_time_limit(120s)
  tab = open_tab(link_to(row_order("Row")))
  close_row(tab)
  tab.click("Wrap it")
  for key in tab.stored_keys(:local) { tab.store(:local, key, none) }
  expect heading(tab) == "Three Drums" and reading(tab) == "55.3 in short" and own_titles(tab) == []
  tab.visit(link_to(row_order("Row")))
  expect reading(tab) == "32.0 in short" and tab.count(css(".best")) == 0
}

type Step = slide_first | slide_last | undo | redo | start_over | change_order | reload

fn names(tab: BrowserTab) -> List<Text> { tab.texts(css(".clipboard .name")) }
fn layout(tab: BrowserTab) -> List<Text?> { names(tab).map(name => place_of(tab, name)) }

fn take_step(tab: BrowserTab, step: Step) {
  match step {
    :slide_first => tab.press_in(piece(names(tab)[0]), "down")
    :slide_last => tab.press_in(piece(names(tab).reversed()[0]), "left")
    :undo => tab.press("ctrl+z")
    :redo => tab.press("ctrl+shift+z")
    :start_over => if tab.is_enabled("Start over") { tab.click("Start over") }
    :change_order => {
      next = if heading(tab) == "Three Drums" { "Elbow Room" } else { "Three Drums" }
      choose(tab, next)
    }
    :reload => tab.reload()
  }
}

test "two tabs each show an order as it was last left, in whichever tab" {
  set_time_limit(120s)
  var dice = random.new(each(1..=3))
  tabs = [open_tab("/"), open_tab("/")]
  var latest = Map<Text, List<Text?>>()
  for _ in 0..50 {
    (tab, step) = (tabs[dice.below(tabs.size)], Step.all[dice.below(Step.all.size)])
    take_step(tab, step)
    if step is not (:change_order | :reload) { latest[heading(tab)] = layout(tab) }
    for shown in tabs {
      expect layout(shown) == latest.get_or_insert(heading(shown), layout(shown))
    }
  }
}
