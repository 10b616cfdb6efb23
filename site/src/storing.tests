// Putting a save in a browser, as today's page writes it, and reading back what's stored there.
// For the saves of earlier versions, see earlier_saves.tests.
import json
import test_tabs { BrowserTab, open_blank_tab }
import ./bench { Bench }
import ./entries { Arrival, Entry }
import ./load { Load }
import ./order_book
import ./order_codes
import ./orders { Order }
import ./pieces { Pose }
import ./samples { row_order, row_orders, three_quarters }

// What a player has left behind, whichever version saved it. The maps' keys are the ids of orders.
pub data Save {
  open_id: Text? = none,
  own: List<Order> = [],
  drafts: Map<Text, List<Pose>> = Map(),
  bests: Map<Text, List<Pose>> = Map(),
  bench: Load? = none,
}

// Leaves this order open, with its items in these poses.
pub fn Save.leave_at(edit self, order: Order, poses: [Pose]) {
  @open_id = order.id
  @drafts[order.id] = poses
}

// Row 1 is open, and is packed as three quarters of a square, which is also its best.
pub fn wrapped_row(order_count: Int) -> Save {
  var save = Save { own: row_orders(order_count) }
  save.leave_at(row_order("Row 1"), three_quarters().poses())
  save.bests[row_order("Row 1").id] = three_quarters().poses()
  save
}

fn Save.as_entries(self) -> List<Entry> {
  var found = List<Entry>()
  if @open_id is some(id) { found.push(Entry { id, fact: :opened }) }
  for i, order in @own {
    arrival = Arrival { earlier_count: 0, at: Moment.from_ms(1000) + 1s * i }
    found.push(Entry { id: order.id, fact: :shelved(order_codes.write(order), arrival) })
  }

  for order in order_book.all + @own {
    if @drafts.get(order.id) is some(poses) {
      found.push(Entry { id: order.id, fact: :draft(poses) })
    }

    best = @bests.get(order.id) else continue
    spare = order.inspect(Load.of(order.items, best) else panic("the best doesn't fit")).spare
    found.push(Entry { id: order.id, fact: :wrap(spare, best) })
  }

  found
}

pub fn open_saved(save: Save, has_touch: Bool = false) -> BrowserTab {
  tab = open_empty_browser(has_touch)
  for entry in save.as_entries() { store_entry(tab, entry) }
  if save.bench is some(load) { store_bench(tab, load) }
  tab.visit("/")
  tab
}

// Opens the page as if it had been left at this order, with its items in these poses.
pub fn open_order(index: Int, poses: [Pose], has_touch: Bool = false) -> BrowserTab {
  var save = Save {}
  save.leave_at(order_book.all[index], poses)
  open_saved(save, has_touch)
}

// Opens the page as if it had been left at the bench.
pub fn open_bench(load: Load, has_touch: Bool = false, own: [Order] = []) -> BrowserTab {
  open_saved(Save { open_id: "bench", own, bench: load }, has_touch)
}

// A save that was mixed with one that's there already wouldn't be the one that its test shows.
pub fn open_empty_browser(has_touch: Bool = false, browser: Str = "tab") -> BrowserTab {
  tab = open_blank_tab(browser)
  expect stored(tab).is_empty()
  if has_touch { tab.add_touch_screen() }
  tab
}

pub fn store_entry(tab: BrowserTab, entry: Entry, is_heard: Bool = true) {
  tab.store(:local, entry.key(), json.encode(entry), is_heard: is_heard)
}

pub fn store_bench(tab: BrowserTab, load: Load, is_heard: Bool = true) {
  text = json.encode(Bench { items: load.items(), poses: load.poses() })
  tab.store(:local, "bench", text, is_heard: is_heard)
}

// Packs the order that's open, as another tab might.
pub fn set_out(tab: BrowserTab, load: Load) {
  opened = stored_entries(tab).first_where(entry => entry.fact == :opened)
  store_entry(tab, Entry { id: opened?.id else panic("none is open"), fact: :draft(load.poses()) })
}

// All that's in the browser's storage, by key.
pub fn stored(tab: BrowserTab) -> Map<Text, Text> {
  Map.of(tab.stored_keys(:local), key => (key, tab.stored(:local, key) else ""))
}

pub fn stored_entries(tab: BrowserTab) -> List<Entry> {
  texts = stored(tab).filter((key, _) => key.starts_with(entries.key_prefix)).values()
  texts.map(text => json.decode<Entry>(text))
}

// Each key that differs, with its new text, or none if it was erased.
pub fn changes(before: Map<Text, Text>, after: Map<Text, Text>) -> List<(Text, Text?)> {
  (before.keys() + after.keys().filter(key => not before.has(key)))
    .filter(key => before.get(key) != after.get(key))
    .map(key => (key, after.get(key)))
}
