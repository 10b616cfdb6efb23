// Tabs that save at once, which means that none has yet heard of the others' saves. Each is in a
// browser of its own, and `at_once` carries what it stored to the rest.
import test_tabs { BrowserTab, css, open_blank_tab, open_tab, wait }
import ./deeds { Deed, open_earlier_rows, perform, survey }
import ./earlier_saves { open_in_each_version }
import ./order_book
import ./playing { choose, delete, heading, link_to, own_titles }
import ./samples { row_order, row_orders }
import ./storing { Save, changes, stored }

with test_tabs

// Returns this tab, and others that have the same storage.
fn with_others(first: BrowserTab, count: Int) -> List<BrowserTab> {
  var tabs: List<BrowserTab> = [first]
  for number in 0..count {
    tab = open_blank_tab("other {number}")
    for key, text in stored(first) { tab.store(:local, key, text) }
    tab.visit("/")
    tabs.push(tab)
  }

  tabs
}

// Where two tabs have written one key, the later in the list wins. What a tab saves on hearing of
// the others is carried round too.
fn at_once(tabs: [BrowserTab], steps: fn()) {
  var shared = stored(tabs[0])
  steps()
  while tabs.any(tab => stored(tab) != shared) {
    for (key, text) in tabs.flat_map(tab => changes(shared, stored(tab))) {
      if text is some(written) { shared[key] = written } else { _ = shared.swap_remove(key) }
    }

    for tab in tabs {
      for (key, text) in changes(stored(tab), shared) { tab.store(:local, key, text) }
    }
  }
}

fn follow_at_once(tabs: [BrowserTab], titles: [Text]) {
  at_once(tabs, () => {
    for i, tab in tabs { tab.visit(link_to(row_order(titles[i]))) }
  })
}

fn titles_after_reload(tab: BrowserTab) -> List<Text> {
  tab.reload()
  own_titles(tab).map(numbered => numbered.cut(' ').1 else "")
}

fn row_titles(count: Int) -> List<Text> { List.filled_by(count, i => "Row {i + 1}") }

test "five links at once are all kept, each tab plays its own, and all list them alike" {
  set_time_limit(120s)
  tabs = with_others(open_tab("/"), 4)
  follow_at_once(tabs, row_titles(5))
  expect tabs.map(tab => heading(tab)) == row_titles(5)
  lists = tabs.map(tab => titles_after_reload(tab))
  expect lists[0].sorted() == row_titles(5) and lists.all(list => list == lists[0])
}

test "one link in two tabs at once is played in both and listed once, even with two deliveries" {
  set_time_limit(120s)
  tabs = with_others(open_tab("/"), 1)
  var second = row_order("Row 1")
  second.delivered[0].at.y = each(0, 100)
  at_once(tabs, () => {
    tabs[0].visit(link_to(row_order("Row 1")))
    tabs[1].visit(link_to(second))
  })

  for tab in tabs {
    expect heading(tab) == "Row 1" and titles_after_reload(tab) == ["Row 1"]
  }
}

const list_is_full = "Your list of orders is full, at fifty. Delete one to make room."

test "of two links at once for the last place, one is played, and the other is refused for good" {
  set_time_limit(240s)
  tabs = with_others(open_in_each_version(Save { own: row_orders(49) }), 1)
  follow_at_once(tabs, ["New 0", "New 1"])
  winner = if heading(tabs[0]) == "New 0" { 0 } else { 1 }
  (kept, refused) = (tabs[winner], tabs[1 - winner])
  expect heading(kept) == "New {winner}" and kept.count(css(".toast")) == 0
  expect heading(refused) == "Three Drums" and refused.is_visible(list_is_full)
  expect titles_after_reload(refused) == row_titles(49) + ["New {winner}"]
  delete(kept, "Row 1")
  expect titles_after_reload(kept) == row_titles(49)[1..] + ["New {winner}"]
}

test "an order that found no place stays out, even if its tab only hears of that after a deletion" {
  set_time_limit(240s)
  tabs = with_others(open_in_each_version(Save { own: row_orders(49) }), 1)
  (early, frozen) = (tabs[0], tabs[1])
  early.visit(link_to(row_order("Early")))
  wait(1s)
  frozen.visit(link_to(row_order("Late")))
  for key, text in stored(frozen) { early.store(:local, key, text) }
  delete(early, "Row 1")
  expect early.count(css(".toast")) == 0
  for (key, text) in changes(stored(frozen), stored(early)) {
    frozen.store(:local, key, text, is_heard: false)
  }

  frozen.store(:local, "entry/opened", none)
  expect heading(frozen) == "Three Drums" and frozen.texts(css(".toast span")) == [list_is_full]
  expect titles_after_reload(frozen) == row_titles(49)[1..] + ["Early"]
}

test "an order that has waited for room never pushes out one that another tab has saved since" {
  set_time_limit(240s)
  cramped = open_in_each_version(Save { own: row_orders(49) })
  other = open_tab("/")
  cramped.set_storage_full(true)
  cramped.visit(link_to(row_order("Waiting")))
  wait(1s)
  cramped.set_storage_full(false)
  other.visit(link_to(row_order("Saved")))
  expect heading(cramped) == "Three Drums" and cramped.texts(css(".toast span")) == [list_is_full]
  expect heading(other) == "Saved" and titles_after_reload(other) == row_titles(49) + ["Saved"]
}

test "a link in one tab undoes neither a wrap nor a deletion in another" {
  set_time_limit(240s)
  var save = Save { own: row_orders(48) }
  save.leave_at(order_book.all[0], order_book.all[0].foreman)
  tabs = with_others(open_in_each_version(save), 1)
  at_once(tabs, () => {
    tabs[0].click("Wrap it")
    tabs[1].visit(link_to(row_order("Row 49")))
  })

  expect titles_after_reload(tabs[0]) == row_titles(49)
  at_once(tabs, () => choose(tabs[0], "Three Drums"))
  expect tabs[0].is_visible("Your best: 9.2 in")
  at_once(tabs, () => {
    delete(tabs[0], "Row 1")
    tabs[1].visit(link_to(row_order("Row 50")))
  })

  expect titles_after_reload(tabs[1]) == row_titles(50)[1..]
}

// A link or Publish brings a new row, and the other deeds are done to one that's kept.
fn number_for(deed: Deed, tab_index: Int) -> Int {
  tab_index + if deed is :follow | :publish { 3 } else { 1 }
}

test "any two things done to different orders at once end just as if the tabs had taken turns" {
  set_time_limit(120s)
  pair = [each(Deed.all), each(Deed.all)]

  // Each pair is tried once. There's only one bench, so two changes to that don't both stand.
  if Int(pair[0]) > Int(pair[1]) or pair.all(deed => deed is :publish | :rework) { return }
  tabs = with_others(open_earlier_rows("first"), 1)
  at_once(tabs, () => {
    for i, deed in pair { expect perform(tabs[i], deed, number_for(deed, i)) }
  })

  alone = open_earlier_rows("alone")
  for i, deed in pair { perform(alone, deed, number_for(deed, i)) }
  tabs[0].reload()
  expect survey(tabs[0]).sorted() == survey(alone).sorted()
}

test "a wrap counts, whatever another tab does to the same order at once, short of deleting it" {
  set_time_limit(120s)
  (deed, wrapper) = (each(Deed.follow, Deed.slide, Deed.wrap, Deed.rename), each(0, 1))
  tabs = with_others(open_earlier_rows("first"), 1)
  at_once(tabs, () => {
    expect perform(tabs[wrapper], :wrap, 1)

    // The other tab's wrap is a worse one.
    if deed == :wrap { perform(tabs[1 - wrapper], :slide, 1) }
    expect perform(tabs[1 - wrapper], deed, 1)
  })

  tabs[0].reload()
  expect survey(tabs[0])[1].contains("★★★ 8.0 in")
}
