import test_tabs { css, open_tab }
import ./earlier_saves { open_in_each_version }
import ./order_book
import ./playing { drag, huddle_drums, place_of, reading, wrap_and_wait }
import ./samples { near_misses, slid_drums }
import ./storing { Save, open_order }

test "a layout that breaks a rule is never a best" {
  order = order_book.all[0]
  var saved = Progress {}
  saved.record(order, order.delivered)
  expect saved.bests.is_empty()
  saved.bests[order.id] = each(order.delivered, List.filled(3, Pose(0, 0, 0)))
  expect saved.best_score(order) is none and saved.best_load(order) is none
}

test "a layout that breaks just one rule isn't recorded, and doesn't replace a best" {
  miss = near_misses()[each(0..3)]
  order = order_book.all[miss.order_index]
  var saved = Progress {}
  saved.record(order, miss.poses)
  expect saved.bests.is_empty()
  saved.record(order, order.foreman)
  saved.record(order, miss.poses)
  expect saved.best_load(order) == order.foreman_load()
}

test "a saved best that breaks just one rule counts for nothing, until a wrap replaces it"
    with test_tabs {
  miss = near_misses()[each(0..3)]
  order = order_book.all[miss.order_index]
  var save = Save { open_id: order.id }
  save.drafts[order.id] = order.foreman
  save.bests[order.id] = miss.poses
  tab = open_in_each_version(save)
  expect tab.count(css(".best")) == 0
  tab.click("Orders")
  expect tab.texts(css(".totals")) == ["0 of 12 shipped · 0 of 36 stars · 0.0 in of film saved"]
  expect tab.count(css(".bays .film")) == 0
  tab.click("Close")
  tab.click("Wrap it")
  expect tab.name_of(css(".best .stars")) == "3 of 3 stars"
}

test "a wrap has an entry only if it beats the best" {
  order = order_book.all[0]
  loose: List<Pose> = [Pose(-200, -100, 0), Pose(180, -100, 0), Pose(0, 254, 0)]
  var saved = Progress {}
  expect saved.entry_for_wrap(order, order.delivered) is none
  saved.record(order, loose)
  expect saved.entry_for_wrap(order, loose) is none
  expect saved.entry_for_wrap(order, order.foreman)
    == Entry { id: order.id, fact: :wrap(92, order.foreman) }
}

test "the best is the best of the earlier save's and every wrap's, whatever their keys say" {
  drums = order_book.all[0]
  (first, second, third) = each((0, 1, 9), (1, 0, 9), (9, 1, 0), (9, 0, 2))
  var earlier = Progress {}
  earlier.bests[drums.id] = slid_drums(first)
  wraps: List<Entry> = [
    Entry { id: drums.id, fact: :wrap(1, slid_drums(second)) },
    Entry { id: drums.id, fact: :wrap(999, slid_drums(third)) },
  ]

  expect earlier.with_wraps(wraps, [drums]).best_score(drums) == 92
}

test "a wrap that uses the whole roll is still a best" {
  order = order_book.all[0]
  var saved = Progress {}
  saved.record(order, [Pose(-200, -100, 0), Pose(180, -100, 0), Pose(0, 303, 0)])
  expect saved.totals(order_book.all) == Totals { shipped: 1, stars: 1, spare: 0 }
}

test "a reload keeps the layout, and a score whose spin it cut short" with test_tabs {
  tab = open_tab("/")
  huddle_drums(tab)
  tab.click("Wrap it")
  tab.reload()
  expect reading(tab) == "7.9 in to spare" and tab.is_visible("Your best: 7.9 in")
}

test "a worse wrap leaves the best, which can be put back on the pallet" with test_tabs {
  set_time_limit(120s)
  tab = open_in_each_version(drums_at(order_book.all[0].foreman))
  wrap_and_wait(tab)
  tab.reload()
  tab.click("Start over")
  huddle_drums(tab)
  wrap_and_wait(tab)
  tab.click("Repack")
  expect reading(tab) == "7.9 in to spare" and tab.is_visible("Your best: 9.2 in")
  tab.click("Put it back")
  expect reading(tab) == "9.2 in to spare"
}

test "the best keeps its own stars, whatever is on the pallet" with test_tabs {
  var save = Save {}
  save.drafts["three-drums"] = order_book.all[0].foreman
  save.bests["three-drums"] = [Pose(-200, -100, 0), Pose(180, -100, 0), Pose(0, 254, 0)]
  tab = open_in_each_version(save)
  expect tab.is_visible("Your best: 4.2 in") and tab.name_of(css(".best .stars")) == "1 of 3 stars"
}

test "an undo is saved too" with test_tabs {
  tab = open_tab("/")
  drag(tab, (170, 410), (300, 300))
  tab.click("Undo")
  tab.reload()
  expect place_of(tab, "Pickles") == "translate(170 410) rotate(0)"
}

test "a redo is saved too" with test_tabs {
  tab = open_tab("/")
  drag(tab, (170, 410), (300, 300))
  tab.click("Undo")
  tab.click("Redo")
  tab.reload()
  expect place_of(tab, "Pickles") == "translate(300 300) rotate(0)"
}

fn drums_at(poses: [Pose]) -> Save {
  var save = Save {}
  save.leave_at(order_book.all[0], poses)
  save
}

test "a saved layout with an overlap or a missing item is set aside" with test_tabs {
  tab = open_in_each_version(drums_at(List.filled(each(1, 3), Pose(0, 0, 0))))
  expect reading(tab) == "55.3 in short"
}

test "a saved layout that's far off the pallet is set aside" with test_tabs {
  tab = open_in_each_version(drums_at([Pose(10_000, 0, 0), Pose(0, -10_000, 0), Pose(0, 0, 0)]))
  expect reading(tab) == "55.3 in short"
}

test "a worse wrap in a second tab doesn't replace the first tab's best" with test_tabs {
  first = open_order(0, order_book.all[0].foreman)
  second = open_tab("/")
  first.click("Wrap it")
  second.click("Start over")
  huddle_drums(second)
  second.click("Wrap it")
  first.reload()
  expect first.is_visible("Your best: 9.2 in")
}
