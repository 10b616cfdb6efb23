// Keeping this tab in step with what other tabs save.
import storage
import ./earlier_saves
import ./entries
import ./entry_store
import ./game
import ./last_place
import ./ledger
import ./order_book
import ./saves

// Nothing reads this. It's here for its handler, since entries aren't slots, and don't hear of
// another tab's writes by themselves.
live entry_watch = storage.watch(entries.key_prefix, on.outside_change: reconcile())

// The bench and the earlier saves are slots, which do, so there it's only the game that's behind.
task follow_slots {
  restart on saves.bench_changes, earlier_saves.changes

  game.catch_up()
}

// Takes in what other tabs have saved, whether or not this one has been told, and acts on it. So it
// may write to storage, turn an order away with a toast, and change what's on the pallet.
pub fn reconcile() {
  // The game leaves an order that an earlier version has deleted, even if an entry brings it back.
  if earlier_saves.read_again() { game.catch_up() }
  entry_store.read_again()
  entry_store.drop_orphans((order_book.all + ledger.shelved).map(order => order.id))
  last_place.refuse_late_arrivals()
  game.catch_up()
}
