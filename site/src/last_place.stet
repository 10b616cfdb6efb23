// The race for the last of the fifty places. Tabs that add orders at once can't see each other's,
// so each finds out afterward whether its own got in.
import ./alerts
import ./entries { Entry }
import ./entry_store
import ./ledger
import ./saves

// The ids of the orders that this tab has added, and so has to answer for.
var added = List<Text>()

pub fn enter(id: Str) {
  if not @added.has(id) { @added.push(id) }
}

// Turns away each of this tab's orders that has lost the race, and tells the player.
pub fn refuse_late_arrivals() {
  for id in @added {
    if not ledger.left_over.has(id) and not entry_store.all.has(Entry { id, fact: :turned_away }) {
      continue
    }

    @added.retain(other => other != id)
    turn_away(id)
    saves.save_waiting()
    alerts.toast(:shelf_full)
  }
}

// An order whose tab hasn't yet turned it away mustn't slip into a place that's about to be freed.
pub fn turn_away_all_late() {
  for id in ledger.left_over { turn_away(id) }
}

fn turn_away(id: Str) {
  saves.forget(id)
  entry_store.put(Entry { id, fact: :turned_away })
}
