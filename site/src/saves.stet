// What the player has saved. All that's known about an order is in entries of its own, so that no
// tab's work on one order can write over another tab's on a different one.
import storage
import widgets/toasts
import ./alerts
import ./bench { Bench }
import ./earlier_saves
import ./entries { Entry }
import ./entry_store
import ./game
import ./load { Load }
import ./order_book
import ./orders { Order }
import ./own_orders
import ./shelf

// This is the id that's saved as open while the player is at the bench.
const bench_id = "bench"

live bench_slot =
  storage.slot("bench", Bench {}, shows_notice: false, on.outside_change: game.catch_up())

live sound_slot = storage.slot("sound", true, shows_notice: false)

live other_tabs = storage.watch(entries.key_prefix, on.outside_change: read_again())

// The ids of the orders that this tab has shelved, and so has to answer for.
var added = List<Text>()
var reminders = 0

// A move changes none of these entries, so the orders and bests aren't worked out again for it.
live shelf_entries = entry_store.all.filter(entry => entry.fact is :shelved(_, _))
live wrap_entries = entry_store.all.filter(entry => entry.fact is :wrap(_, _))
live earlier_places = earlier_saves.remaining.places

live line = shelf.line_up(@earlier_places, @shelf_entries)
live shelved = shelf.first_fifty(@line)
live left_over = shelf.left_over(@line, @shelf_entries)
live renamed = earlier_saves.remaining.titles.with_renames(entry_store.all)
live bests = earlier_saves.remaining.progress.with_wraps(@wrap_entries, order_book.all + @shelved)

live open_id = entry_store.all.first_where(entry => entry.fact == :opened)?.id
  else earlier_saves.remaining.open_id

pub live saved = @bests.with_drafts(entry_store.all)
pub live own = @renamed.apply(@shelved)
pub live bench_title = @bench_slot.value.title
pub live is_sound_on = @sound_slot.value

// Here and below, an order that's none stands for the bench.
pub live last_order = match @open_id {
  some(id) if id == bench_id => none
  some(id) if find(id) is some(order) => some(order)
  else => some(order_book.all[0])
}

pub fn find(id: Str) -> Order? {
  order_book.all.first_where(order => order.id == id) else @own.first_where(order => order.id == id)
}

pub fn draft(order: Order?) -> Load {
  if order is some(played) { @saved.draft(played) } else { @bench_slot.value.load() }
}

pub fn keep_open(order: Order?) {
  entry_store.put(Entry { id: order?.id else bench_id, fact: :opened })
  save_waiting()
}

pub fn keep_draft(order: Order?, load: Load) {
  if order is some(played) {
    entry_store.put(Entry { id: played.id, fact: :draft(load.poses()) })
  } else {
    @bench_slot.change(it => it = Bench { ..it, items: load.items(), poses: load.poses() })
  }

  keep_open(order)
}

pub fn keep_bench_title(title: Str) {
  @bench_slot.change(it => it.title = title)
  save_waiting()
}

pub fn keep_sound(is_on: Bool) {
  @sound_slot.set(is_on)
  save_waiting()
}

// Every caller has to prove that the load has passed, so no handler can ship one that hasn't.
pub fn keep_wrap(order: Order, load: Load) {
  proved require order.inspect(load).has_passed()

  if @saved.entry_for_wrap(order, load.poses()) is some(entry) { entry_store.put(entry) }
  save_or_warn()

  // The wraps that it beats are only erased once it's safely stored.
  if entry_store.is_waiting { return }
  spare = order.inspect(load).spare
  for entry in entry_store.all {
    if entry.id == order.id and entry.fact is :wrap(other, _) and other < spare {
      entry_store.erase(entry)
    }
  }

  save_waiting()
}

// Returns the order as it's kept, which has its own delivery and progress if it was there already.
pub fn shelve(order: Order) -> Order {
  // Another tab may just have added this order, or renamed it, or taken the last place.
  read_again()
  if shelf.admit(@shelved, @renamed, order) is some(entry) {
    // A tab that was slow to hear of a deletion may have saved a draft, a best or a title after it.
    forget(entry.id)
    entry_store.put(entry)
    if not @added.has(entry.id) { @added.push(entry.id) }
    save_waiting()
  }

  own_orders.find_same(@own, order.title, order.items, order.foreman)
    else panic("an order reads back from its code")
}

pub fn rename(id: Str, typed: Str) {
  // Another tab may just have deleted this order, or made the one that it would double.
  read_again()
  if @renamed.entry_for_rename(@shelved, id, typed) is some(entry) { entry_store.put(entry) }
  save_or_warn()
}

pub fn delete(id: Str) {
  read_again()

  // An order whose tab hasn't yet turned it away mustn't slip into the place that's being freed.
  for other in @left_over { turn_away(other) }
  forget(id)
  save_or_warn()
}

fn forget(id: Str) {
  for entry in entries.to_erase(entry_store.all, id) { entry_store.erase(entry) }
  earlier_saves.forget(id)
}

fn turn_away(id: Str) {
  forget(id)
  entry_store.put(Entry { id, fact: :turned_away })
}

// Takes in what other tabs have saved, whether or not this one has been told.
fn read_again() {
  earlier_saves.read_again()
  entry_store.read_again()
  entry_store.drop_orphans((order_book.all + @shelved).map(order => order.id))
  refuse_late_arrivals()
  game.catch_up()
}

fn refuse_late_arrivals() {
  for id in @added {
    if not @left_over.has(id) and not entry_store.all.has(Entry { id, fact: :turned_away }) {
      continue
    }

    @added.retain(other => other != id)
    turn_away(id)
    save_waiting()
    alerts.toast(:shelf_full)
  }
}

live is_waiting = entry_store.is_waiting or @bench_slot.has_failed or @sound_slot.has_failed

// Every change takes along those that storage had no room for.
fn save_waiting() {
  entry_store.write_waiting(earlier_saves.order_count)
  if @bench_slot.has_failed { @bench_slot.set(@bench_slot.value) }
  if @sound_slot.has_failed { @sound_slot.set(@sound_slot.value) }
}

// After a change that matters more than a move, even a warning that was dismissed comes back.
pub fn save_or_warn() {
  save_waiting()
  @reminders += 1
}

// A toast that has a button goes away when its task is stopped.
task warn {
  run while @is_waiting
  restart on @reminders

  _ = await toasts.show_with_button(
    "Your changes couldn't be saved on this device.",
    "Dismiss",
    kind: :warning,
    duration: 0s,
  )
}
