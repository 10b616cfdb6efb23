// What the player has saved. All that's known about an order is in entries of its own, so that no
// tab's work on one order can write over another tab's on a different one.
import storage
import widgets/toasts
import ./bench { Bench }
import ./entries { Entry }
import ./entry_store
import ./game
import ./links
import ./load { Load }
import ./order_book
import ./orders { Order }
import ./own_orders
import ./progress { Progress }
import ./shelf { Shelf }
import ./titles { Titles }
import ./wording

// Progress has this as its current order while the player is at the bench.
const bench_id = "bench"

// Earlier versions wrote these three. They're only read now, and the entries are laid over them.
live earlier_progress = storage.slot("progress", Progress {}, on.outside_change: game.catch_up())
live earlier_shelf = storage.slot("orders", Shelf {}, on.outside_change: game.catch_up())
live earlier_titles = storage.slot("titles", Titles {}, on.outside_change: game.catch_up())

live bench_slot =
  storage.slot("bench", Bench {}, shows_notice: false, on.outside_change: game.catch_up())

live sound_slot = storage.slot("sound", true, shows_notice: false)

live other_tabs = storage.watch(entries.key_prefix, on.outside_change: read_again())

// The ids of the orders that this tab has shelved, and so has to answer for.
var added = List<Text>()
var reminders = 0

// A move changes none of these entries, so the orders and bests aren't worked out again for it.
live shelf_entries = entry_store.all.filter(entry => entry.fact is :shelved(_, _) | :forgotten)
live best_entries = entry_store.all.filter(entry => entry.fact is :wrap(_, _) | :forgotten)

live earlier_orders = @earlier_shelf.value.orders()
live line = shelf.line_up(@earlier_orders, @shelf_entries)
live shelved = shelf.first_fifty(@line)
live left_over = shelf.left_over(@line, @shelf_entries)
live renamed = entries.with_titles(@earlier_titles.value, entry_store.all)
live bests = entries.with_bests(@earlier_progress.value, @best_entries, order_book.all + @shelved)

pub live saved = entries.with_drafts(@bests, entry_store.all)
pub live own = @renamed.apply(@shelved)
pub live bench_title = @bench_slot.value.title
pub live is_sound_on = @sound_slot.value

// Here and below, an order that's none stands for the bench.
pub live last_order = if @saved.current == bench_id {
  none
} else {
  some(find(@saved.current) else order_book.all[0])
}

pub fn find(id: Str) -> Order? {
  order_book.all.first_where(order => order.id == id) else @own.first_where(order => order.id == id)
}

pub fn draft(order: Order?) -> Load {
  if order is some(played) { @saved.draft(played) } else { @bench_slot.value.load() }
}

pub fn keep_open(order: Order?) {
  entry_store.put(Entry { id: order?.id else bench_id, fact: :opened })
  save_waiting()
}

pub fn keep_draft(order: Order?, load: Load) {
  if order is some(played) {
    entry_store.put(Entry { id: played.id, fact: :draft(load.poses()) })
  } else {
    @bench_slot.change(it => it = Bench { ..it, items: load.items(), poses: load.poses() })
  }

  keep_open(order)
}

pub fn keep_bench_title(title: Str) {
  @bench_slot.change(it => it.title = title)
  save_waiting()
}

pub fn keep_sound(is_on: Bool) {
  @sound_slot.set(is_on)
  save_waiting()
}

// Every caller has to prove that the load has passed, so no handler can ship one that hasn't.
pub fn keep_wrap(order: Order, load: Load) {
  proved require order.inspect(load).has_passed()

  if @saved.entry_for_wrap(order, load.poses()) is some(entry) { entry_store.put(entry) }
  save_or_warn()

  // The wraps that it beats are only erased once it's safely stored.
  if entry_store.is_waiting { return }
  spare = order.inspect(load).spare
  for entry in entry_store.all {
    if entry.id == order.id and entry.fact is :wrap(other, _) and other < spare {
      entry_store.erase(entry)
    }
  }

  save_waiting()
}

// Returns the order as it's kept, which has its own delivery and progress if it was there already.
pub fn shelve(order: Order) -> Order {
  // Another tab may just have added this order, or renamed it, or taken the last place.
  read_again()
  if shelf.admit(@shelved, @renamed, order) is some(entry) {
    // A tab that was slow to hear of a deletion may have saved a draft, a best or a title after it.
    forget(entry.id)
    entry_store.put(entry)
    if not @added.has(entry.id) { @added.push(entry.id) }
    save_waiting()
  }

  own_orders.find_same(@own, order.title, order.items, order.foreman)
    else panic("an order reads back from its code")
}

pub fn rename(id: Str, typed: Str) {
  // Another tab may just have deleted this order, or made the one that it would double.
  read_again()
  if @renamed.entry_for_rename(@shelved, id, typed) is some(entry) { entry_store.put(entry) }
  save_or_warn()
}

pub fn delete(id: Str) {
  read_again()

  // An order whose tab hasn't yet turned it away mustn't slip into the place that's being freed.
  for other in @left_over { turn_away(other) }
  forget(id)
  save_or_warn()
}

fn forget(id: Str) {
  for entry in entries.to_erase(entry_store.all, id) { entry_store.erase(entry) }
  is_in_earlier_save = @earlier_orders.any(order => order.id == id)
    or @earlier_progress.value.drafts.has(id)
    or @earlier_progress.value.bests.has(id)
    or @earlier_titles.value.by_id.has(id)
  if is_in_earlier_save { entry_store.put(Entry { id, fact: :forgotten }) }
}

fn turn_away(id: Str) {
  forget(id)
  entry_store.put(Entry { id, fact: :turned_away })
}

// Takes in what other tabs have saved, whether or not this one has been told.
fn read_again() {
  @earlier_progress.read_again()
  @earlier_shelf.read_again()
  @earlier_titles.read_again()
  entry_store.read_again()
  entry_store.drop_orphans((order_book.all + @shelved).map(order => order.id))
  refuse_late_arrivals()
  game.catch_up()
}

fn refuse_late_arrivals() {
  for id in @added {
    if not @left_over.has(id) and not entry_store.all.has(Entry { id, fact: :turned_away }) {
      continue
    }

    @added.retain(other => other != id)
    turn_away(id)
    save_waiting()
    links.refuse(wording.refusal(:shelf_full))
  }
}

live is_waiting = entry_store.is_waiting or @bench_slot.has_failed or @sound_slot.has_failed

// Every change takes along those that storage had no room for.
fn save_waiting() {
  entry_store.write_waiting(@earlier_orders.size)
  if @bench_slot.has_failed { @bench_slot.set(@bench_slot.value) }
  if @sound_slot.has_failed { @sound_slot.set(@sound_slot.value) }
}

// After a change that matters more than a move, even a warning that was dismissed comes back.
pub fn save_or_warn() {
  save_waiting()
  @reminders += 1
}

// A toast that has a button goes away when its task is stopped.
task warn {
  run while @is_waiting
  restart on @reminders

  _ = await toasts.show_with_button(
    "Your changes couldn't be saved on this device.",
    "Dismiss",
    kind: :warning,
    duration: 0s,
  )
}
