// What the player can do to their list of orders. Each of these is a whole job, which saves the
// change, warns if it can't be saved, and brings the game up to date.
import ./entry_store
import ./game
import ./labels { Label }
import ./last_place
import ./ledger
import ./load { Load }
import ./orders { Order }
import ./other_tabs
import ./own_orders
import ./saves
import ./shelf

// Adds an order that came by link, and opens it.
pub fn receive(order: Order) { open(shelve(order)) }

// Makes a load into an order, and opens that.
pub fn publish(title: Str, packed: Load) {
  // An order that's kept has its delivery already, even one that the search would miss.
  kept = own_orders.find_same(ledger.own, Label(title), packed.items(), packed.poses())
  open(kept else shelve(own_orders.publish(title, packed)))
}

fn open(order: Order) {
  game.open(order)
  saves.save_or_warn()
}

// Returns the order as it's kept, which has its own delivery and progress if it was there already.
fn shelve(order: Order) -> Order {
  // Another tab may just have added this order, or renamed it, or taken the last place.
  other_tabs.reconcile()
  if shelf.admit(ledger.shelved, ledger.titles, order) is some(entry) {
    // A tab that was slow to hear of a deletion may have saved a draft, a best or a title after it.
    saves.forget(entry.id)
    entry_store.put(entry)
    last_place.enter(entry.id)
    saves.save_waiting()
  }

  own_orders.find_same(ledger.own, order.title, order.items, order.foreman)
    else panic("an order reads back from its code")
}

pub fn rename(id: Str, typed: Str) {
  // Another tab may just have deleted this order, or made the one that it would double.
  other_tabs.reconcile()
  if ledger.titles.entry_for_rename(ledger.shelved, id, typed) is some(entry) {
    entry_store.put(entry)
  }

  saves.save_or_warn()
  game.catch_up()
}

pub fn delete(id: Str) {
  other_tabs.reconcile()
  last_place.turn_away_all_late()
  saves.forget(id)
  saves.save_or_warn()
  game.catch_up()
}
