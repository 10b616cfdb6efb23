// Saving what the player does. A change shows at once, and waits if storage has no room for it.
import storage
import ./bench { Bench }
import ./earlier_saves
import ./entries { Entry }
import ./entry_store
import ./labels { Label }
import ./ledger
import ./load { Load }
import ./order_book
import ./orders { Order }

// This is the id that's saved as open while the player is at the bench.
const bench_id = "bench"

live bench_slot =
  storage.slot("bench", Bench {}, shows_notice: false, on.outside_change: @bench_changes += 1)

live sound_slot = storage.slot("sound", true, shows_notice: false)

// How often another tab has changed the bench.
pub var bench_changes = 0

// How often a change has called for the warning about saves to be shown again.
pub var reminders = 0

pub live is_waiting = entry_store.is_waiting or @bench_slot.has_failed or @sound_slot.has_failed
pub live bench_title = Label(@bench_slot.value.title)
pub live is_sound_on = @sound_slot.value

// Here and below, an order that's none stands for the bench.
pub live last_order = match ledger.open_id {
  some(id) if id == bench_id => none
  some(id) if ledger.find(id) is some(order) => some(order)
  else => some(order_book.all[0])
}

pub fn draft(order: Order?) -> Load {
  if order is some(played) { ledger.progress.draft(played) } else { @bench_slot.value.load() }
}

pub fn keep_open(order: Order?) {
  entry_store.put(Entry { id: order?.id else bench_id, fact: :opened })
  save_waiting()
}

pub fn keep_draft(order: Order?, load: Load) {
  if order is some(played) {
    entry_store.put(Entry { id: played.id, fact: :draft(load.poses()) })
  } else {
    @bench_slot.change(it => it = Bench { ..it, items: load.items(), poses: load.poses() })
  }

  keep_open(order)
}

pub fn keep_bench_title(title: Str) {
  @bench_slot.change(it => it.title = title)
  save_waiting()
}

pub fn keep_sound(is_on: Bool) {
  @sound_slot.set(is_on)
  save_waiting()
}

// Every caller has to prove that the load has passed, so no handler can ship one that hasn't.
pub fn keep_wrap(order: Order, load: Load) {
  proved require order.inspect(load).has_passed()

  if ledger.progress.entry_for_wrap(order, load.poses()) is some(entry) { entry_store.put(entry) }
  save_or_warn()

  // The wraps that it beats are only erased once it's safely stored.
  if entry_store.is_waiting { return }
  spare = order.inspect(load).spare
  for entry in entry_store.all {
    if entry.id == order.id and entry.fact is :wrap(other, _) and other < spare {
      entry_store.erase(entry)
    }
  }

  save_waiting()
}

// Takes out all that's saved of an order. It's stored with the next change.
pub fn forget(id: Str) {
  for entry in entries.to_erase(entry_store.all, id) { entry_store.erase(entry) }
  earlier_saves.forget(id)
}

// Every change takes along those that storage had no room for.
pub fn save_waiting() {
  entry_store.write_waiting(earlier_saves.order_count)
  if @bench_slot.has_failed { @bench_slot.set(@bench_slot.value) }
  if @sound_slot.has_failed { @sound_slot.set(@sound_slot.value) }
}

// After a change that matters more than a move, even a warning that was dismissed comes back.
pub fn save_or_warn() {
  save_waiting()
  @reminders += 1
}
