// Only these helpers write an earlier version's save, so a test is about one just if it's in this
// file or calls one of them.
import json
import test_tabs { BrowserTab }
import ./order_codes
import ./orders { Order }
import ./storing { Save, open_empty_browser, open_saved, store_bench }

// The JSON is spelled out, since it has to stay as it was, whatever becomes of the page's types.
pub fn open_earlier_save(save: Save, browser: Str = "tab") -> BrowserTab {
  tab = open_empty_browser(browser: browser)
  (current, drafts, bests) =
    (json.encode(save.open_id else ""), json.encode(save.drafts), json.encode(save.bests))

  tab.store(
    :local,
    "progress",
    `{"current":` + current + `,"drafts":` + drafts + `,"bests":` + bests + "}",
  )
  if not save.own.is_empty() { store_earlier_orders(tab, save.own) }
  if save.bench is some(load) { store_bench(tab, load) }
  tab.visit("/")
  tab
}

// This runs its test twice, with the save as today's page writes it and as an earlier one did.
pub fn open_in_each_version(save: Save) -> BrowserTab {
  if each("today", "earlier") == "today" { open_saved(save) } else { open_earlier_save(save) }
}

pub fn store_earlier_orders(tab: BrowserTab, own: [Order], is_heard: Bool = true) {
  codes = json.encode(own.map(order => order_codes.write(order)))
  tab.store(:local, "orders", `{"codes":` + codes + "}", is_heard: is_heard)
}
