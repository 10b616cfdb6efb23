// The player's progress, orders, new titles and bench, in the browser's storage. Each has its own
// slot, so that a move doesn't write fifty orders, and a tab with an earlier version of the page
// can't drop them.
import storage
import widgets/toasts
import ./bench { Bench }
import ./entries { Entry }
import ./entry_store
import ./game
import ./load { Load }
import ./order_book
import ./orders { Order }
import ./own_orders
import ./progress { Progress }
import ./shelf { Shelf }
import ./titles { Titles }

// Progress has this as its current order while the player is at the bench.
const bench_id = "bench"

// Earlier versions wrote this. It's only read now, and the entries are laid over it.
live earlier_progress = storage.slot("progress", Progress {}, on.outside_change: game.catch_up())

live shelf_slot =
  storage.slot("orders", Shelf {}, shows_notice: false, on.outside_change: game.catch_up())

live titles_slot =
  storage.slot("titles", Titles {}, shows_notice: false, on.outside_change: game.catch_up())

live bench_slot =
  storage.slot("bench", Bench {}, shows_notice: false, on.outside_change: game.catch_up())

live sound_slot = storage.slot("sound", true, shows_notice: false)

var reminders = 0

pub live is_sound_on = @sound_slot.value

// A move changes none of these entries, so the bests aren't worked out again for it.
live best_entries = entry_store.all.filter(entry => entry.fact is :wrap(_, _) | :forgotten)
live bests = entries.with_bests(@earlier_progress.value, @best_entries, order_book.all + @shelved)

pub live saved = entries.with_drafts(@bests, entry_store.all)
live shelved = @shelf_slot.value.orders()
pub live own = @titles_slot.value.apply(@shelved)
pub live bench_title = @bench_slot.value.title

// Here and below, an order that's none stands for the bench.
pub live last_order = if @saved.current == bench_id {
  none
} else {
  some(find(@saved.current) else order_book.all[0])
}

pub fn find(id: Str) -> Order? {
  order_book.all.first_where(order => order.id == id) else @own.first_where(order => order.id == id)
}

pub fn draft(order: Order?) -> Load {
  if order is some(played) { @saved.draft(played) } else { @bench_slot.value.load() }
}

pub fn keep_open(order: Order?) {
  entry_store.put(Entry { id: order?.id else bench_id, fact: :opened })
  save_waiting()
}

pub fn keep_draft(order: Order?, load: Load) {
  if order is some(played) {
    entry_store.put(Entry { id: played.id, fact: :draft(load.poses()) })
  } else {
    @bench_slot.change(it => it = Bench { ..it, items: load.items(), poses: load.poses() })
  }

  keep_open(order)
}

pub fn keep_bench_title(title: Str) {
  @bench_slot.change(it => it.title = title)
  save_waiting()
}

pub fn keep_sound(is_on: Bool) {
  @sound_slot.set(is_on)
  save_waiting()
}

// Every caller has to prove that the load has passed, so no handler can ship one that hasn't.
pub fn keep_wrap(order: Order, load: Load) {
  proved require order.inspect(load).has_passed()

  spare = order.inspect(load).spare
  if spare > (@saved.best_score(order) else -1) {
    entry_store.put(Entry { id: order.id, fact: :wrap(spare, load.poses()) })
  }

  save_or_warn()

  // The wraps that it beats are only erased once it's safely stored.
  if entry_store.is_waiting { return }
  for entry in entry_store.all {
    if entry.id == order.id and entry.fact is :wrap(other, _) and other < spare {
      entry_store.erase(entry)
    }
  }

  save_waiting()
}

// Returns the order as it's kept, which has its own delivery and progress if it was there already.
pub fn shelve(order: Order) -> Order {
  // Whether it's there already depends on the titles, which another tab may just have changed.
  @titles_slot.read_again()
  renamed = copy @titles_slot.value

  // A tab that was slow to hear of a deletion may have saved a draft, a best or a title after it.
  if @shelf_slot.change(it => it.add(order, titles: renamed)) is some(id) { forget(id) }
  own_orders.find_same(@own, order.title, order.items, order.foreman)
    else panic("an order reads back from its code")
}

pub fn rename(id: Str, typed: Str) {
  // Another tab may just have deleted this order, or made the one that it would double.
  @shelf_slot.read_again()
  @titles_slot.read_again()
  var renamed = copy @titles_slot.value
  renamed.rename(@shelved, id, typed)
  if renamed != @titles_slot.value { @titles_slot.set(renamed) }
  save_or_warn()
}

pub fn delete(id: Str) {
  @shelf_slot.change(it => it.remove(id))
  forget(id)
  save_or_warn()
}

fn forget(id: Str) {
  entry_store.read_again()
  for entry in entries.to_erase(entry_store.all, id) { entry_store.erase(entry) }
  earlier = @earlier_progress.value
  if earlier.drafts.has(id) or earlier.bests.has(id) {
    entry_store.put(Entry { id, fact: :forgotten })
  }

  @titles_slot.change(it => it.forget(id))
}

live is_waiting = entry_store.is_waiting
  or @shelf_slot.has_failed
  or @titles_slot.has_failed
  or @bench_slot.has_failed
  or @sound_slot.has_failed

// Every change takes along those that storage had no room for.
fn save_waiting() {
  entry_store.write_waiting()
  if @shelf_slot.has_failed { @shelf_slot.set(@shelf_slot.value) }
  if @titles_slot.has_failed { @titles_slot.set(@titles_slot.value) }
  if @bench_slot.has_failed { @bench_slot.set(@bench_slot.value) }
  if @sound_slot.has_failed { @sound_slot.set(@sound_slot.value) }
}

// After a change that matters more than a move, even a warning that was dismissed comes back.
pub fn save_or_warn() {
  save_waiting()
  @reminders += 1
}

// A toast that has a button goes away when its task is stopped.
task warn {
  run while @is_waiting
  restart on @reminders

  _ = await toasts.show_with_button(
    "Your changes couldn't be saved on this device.",
    "Dismiss",
    kind: :warning,
    duration: 0s,
  )
}
