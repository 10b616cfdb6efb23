// Only these helpers write an earlier version's save, so a test is about one just if it's in this
// file or calls one of them.
import test_tabs { BrowserTab, css, open_blank_tab, open_tab }
import ./order_book
import ./order_codes
import ./orders { Order }
import ./playing {
  delete, go_to_bench, heading, link_to, listed, own_titles, publish_as, rename, totals,
}
import ./samples { dozen_drums, row_order, row_orders, slid_drums }
import ./storing {
  Save, open_empty_browser, open_saved, set_out, store_bench, store_entry, stored_entries,
  wrapped_row,
}

with test_tabs

// The JSON is spelled out, since it has to stay as it was, whatever becomes of the page's types.
pub fn open_earlier_save(save: Save, browser: Str = "tab") -> BrowserTab {
  tab = open_empty_browser(browser: browser)
  (current, drafts, bests) =
    (json.encode(save.open_id else ""), json.encode(save.drafts), json.encode(save.bests))

  tab.store(
    :local,
    "progress",
    `{"current":` + current + `,"drafts":` + drafts + `,"bests":` + bests + "}",
  )
  if not save.own.is_empty() { store_earlier_orders(tab, save.own) }
  if save.bench is some(load) { store_bench(tab, load) }
  tab.visit("/")
  tab
}

// This runs its test twice, with the save as today's page writes it and as an earlier one did.
pub fn open_in_each_version(save: Save) -> BrowserTab {
  if each("today", "earlier") == "today" { open_saved(save) } else { open_earlier_save(save) }
}

pub fn store_earlier_orders(tab: BrowserTab, own: [Order], is_heard: Bool = true) {
  codes = json.encode(own.map(order => order_codes.write(order)))
  tab.store(:local, "orders", `{"codes":` + codes + "}", is_heard: is_heard)
}

pub fn store_earlier_title(tab: BrowserTab, order: Order, title: Str, is_heard: Bool = true) {
  by_id = json.encode(Map.of([order.id], id => (id, Text(title))))
  tab.store(:local, "titles", `{"by_id":` + by_id + "}", is_heard: is_heard)
}

// An earlier save that has the orders with these codes, for tests that have no page.
pub fn earlier_save_of(codes: [Text]) -> EarlierSave {
  EarlierSave { places: StoredOrders { codes }.places() }
}

const first_link: [u8] = embed "golden/first_link.txt"

// This is written as the version before Rename saved it. The seventh of its fifty orders is the
// first version's link, with the foreman's layout as its best.
pub fn open_earlier_full_shelf() -> BrowserTab {
  var codes = row_orders(49).map(order => order_codes.write(order))
  codes.insert(6, first_link.utf8_lossy().trim())
  id = "own-fQAHImWeA3ymjawcF9ea2ZdkWb30MSyqvZuhnbBH0wg"
  best = json.encode(order_book.all[7].foreman)
  tab = open_blank_tab()
  tab.add_touch_screen()
  tab.store(:local, "orders", `{"codes":` + json.encode(codes) + "}")
  tab.store(:local, "progress", `{"current":"","drafts":{},"bests":{"` + id + `":` + best + "}}")
  tab.visit("/")
  tab
}

// The page wrote this in January 2027, after each order was wrapped in the foreman's layout. It
// stands for the saves that players have, so it's never written again.
const full_shift: [u8] = embed "golden/full_shift.json"

test "a save from an earlier version keeps its scores and its stars" {
  set_time_limit(120s)
  tab = open_blank_tab()
  tab.store(:local, "progress", full_shift.utf8_lossy())
  tab.visit("/")
  tab.click("Orders")
  scores = "9.2 11.0 11.3 14.1 13.8 13.6 14.8 17.5 17.6 18.7 19.3 22.0".words().list()
  expect tab.texts(css(".bays button > span")) == scores.map(inches => "★★★ {inches} in")
  expect tab.texts(css(".totals")) == ["12 of 12 shipped · 36 of 36 stars · 182.9 in of film saved"]
  tab.click(css(".bays button", showing: "Three Elbows"))
  tab.click("Start over")
  tab.click("Put it back")
  expect listed(tab).has("Solder Held")
}

test "an earlier save is untouched while an order of twelve is published, wrapped and deleted" {
  set_time_limit(120s)
  all_shipped = "12 of 12 shipped · 36 of 36 stars · 182.9 in of film saved"
  dozen = dozen_drums(10)
  tab = open_blank_tab()
  tab.store(:local, "progress", full_shift.utf8_lossy())
  store_bench(tab, dozen)
  tab.visit("/")
  go_to_bench(tab)
  publish_as(tab, "Dozen")
  expect totals(tab) == all_shipped
  set_out(tab, dozen)
  tab.click("Wrap it")
  expect tab.name_of(css(".best .stars")) == "3 of 3 stars" and totals(tab) == all_shipped
  delete(tab, "Dozen")
  expect tab.texts(css(".totals")) == [all_shipped]
  expect tab.stored(:local, "progress") == full_shift.utf8_lossy()
  expect stored_entries(tab).map(entry => entry.fact) == [:opened]
}

test "an earlier save that can't be read starts the first order" {
  tab = open_blank_tab()
  tab.store(:local, "progress", "not json")
  tab.visit("/")
  expect tab.is_visible("Three Drums")
}

test "a link finds an order that an earlier version has saved, before the tab has heard of it" {
  tab = open_tab("/")
  store_earlier_orders(tab, row_orders(1), is_heard: false)
  tab.visit(link_to(row_order("Row 1")))
  expect heading(tab) == "Row 1"
}

test "a title that outlived its order isn't given to that order's link" {
  tab = open_earlier_save(wrapped_row(1))
  rename(tab, "Row 1", "Line")

  // An earlier version of the page deletes an order without its title.
  store_earlier_orders(tab, [])
  tab.visit(link_to(row_order("Row 1")))
  expect heading(tab) == "Row 1" and tab.count(css(".best")) == 0
}

test "an order that's forgotten loses its earlier draft and best, and keeps its later ones" {
  (drums, row) = (order_book.all[0], row_order("Row"))
  var earlier = EarlierSave {}
  for order in [drums, row] {
    earlier.progress.drafts[order.id] = order.foreman
    earlier.progress.bests[order.id] = order.foreman
  }

  found: List<Entry> = [
    Entry { id: drums.id, fact: :wrap(76, slid_drums(1)) },
    Entry { id: drums.id, fact: :forgotten },
  ]

  saved =
    earlier.without_forgotten(found).progress.with_wraps(found, [drums, row]).with_drafts(found)
  expect saved.best_score(drums) == 76 and saved.draft(drums) == drums.as_delivered()
  expect saved.best_score(row) == 80 and saved.draft(row) == row.foreman_load()
}

test "a tab leaves an order that an earlier version deleted, even if it only hears of its return" {
  order = row_order("Row")
  tab = open_earlier_save(Save { open_id: order.id, own: [order] })
  expect heading(tab) == "Row"
  store_earlier_orders(tab, [], is_heard: false)
  store_entry(tab, Entry { id: order.id, fact: :shelved(order_codes.write(order), none) })
  expect heading(tab) == "Three Drums" and own_titles(tab) == ["1. Row"]
}
