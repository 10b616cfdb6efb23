// What earlier versions of the page saved. They kept all the progress, all the orders and all the
// titles in three saves, which are still read, but never written. This file puts them in today's
// shapes, and today's entries are laid over that.
import json { Json }
import storage
import ./entries { Arrival, Entry }
import ./entry_store
import ./own_orders { is_fair }
import ./pieces { Pose }
import ./progress { Progress }
import ./shelf { PlaceInLine }
import ./titles { Titles }

// These are the three as they're stored. The maps' keys, and `current`, are the ids of orders.
data StoredProgress {
  current: Text = "",
  drafts: Map<Text, List<Pose>> = Map(),
  bests: Map<Text, List<Pose>> = Map(),
}

data StoredOrders { codes: List<Text> = [] }
data StoredTitles { by_id: Map<Text, Text> = Map() }

StoredProgress is Json
StoredOrders is Json
StoredTitles is Json

// An order that was added today arrives behind those that this list had by then, and ahead of any
// that it gained later. The list has no times, so each of its orders is dated to the epoch, which
// puts it ahead of today's orders that have the same count.
fn StoredOrders.places(self) -> List<PlaceInLine> {
  claim every place in result { is_fair(place.order) }
  claim every i, place in result {
    place.arrival.earlier_count == i + 1 and place.arrival.at == Moment.epoch()
  }

  found = shelf.first_fifty(@codes.filter_map(code => shelf.read(code)))
  List.filled_by(found.size, i => {
    PlaceInLine { arrival: Arrival { earlier_count: i + 1, at: Moment.epoch() }, order: found[i] }
  })
}

pub data EarlierSave {
  open_id: Text? = none,
  progress: Progress = Progress {},
  places: List<PlaceInLine> = [],
  titles: Titles = Titles {},
}

// Nothing can be erased from these saves, so an order that goes leaves an entry to say so. It's
// none if they have nothing of that order.
pub fn EarlierSave.entry_to_forget(self, id: Str) -> Entry? {
  is_mentioned = @places.any(place => place.order.id == id)
    or @progress.drafts.has(id)
    or @progress.bests.has(id)
    or @titles.by_id.has(id)
  if is_mentioned { Entry { id, fact: :forgotten } } else { none }
}

pub fn EarlierSave.without_forgotten(self, saved: [Entry]) -> EarlierSave {
  claim result.places
    == @places.filter(place => not saved.has(Entry { id: place.order.id, fact: :forgotten }))
  claim every id: Text {
    if saved.has(Entry { id, fact: :forgotten }) {
      not result.progress.drafts.has(id)
        and not result.progress.bests.has(id)
        and not result.titles.by_id.has(id)
    } else {
      result.progress.drafts.get(id) == @progress.drafts.get(id)
        and result.progress.bests.get(id) == @progress.bests.get(id)
        and result.titles.by_id.get(id) == @titles.by_id.get(id)
    }
  }

  EarlierSave {
    open_id: if @open_id is some(id) and not is_forgotten(saved, id) { id } else { none },
    progress: Progress {
      drafts: @progress.drafts.filter((id, _) => not is_forgotten(saved, id)),
      bests: @progress.bests.filter((id, _) => not is_forgotten(saved, id)),
    },
    places: @places.filter(place => not is_forgotten(saved, place.order.id)),
    titles: Titles { by_id: @titles.by_id.filter((id, _) => not is_forgotten(saved, id)) },
  }
}

fn is_forgotten(saved: [Entry], id: Str) -> Bool { saved.has(Entry { id, fact: :forgotten }) }

// How often a tab that still has an earlier version has written to these.
pub var changes = 0

live progress_slot = storage.slot("progress", StoredProgress {}, on.outside_change: @changes += 1)
live orders_slot = storage.slot("orders", StoredOrders {}, on.outside_change: @changes += 1)
live titles_slot = storage.slot("titles", StoredTitles {}, on.outside_change: @changes += 1)

// These two are apart, so that they're only worked out again when they change themselves.
live stored_places = @orders_slot.value.places()
live forgotten_entries = entry_store.all.filter(entry => entry.fact == :forgotten)

live whole = EarlierSave {
  open_id: @progress_slot.value.current,
  progress: Progress { drafts: @progress_slot.value.drafts, bests: @progress_slot.value.bests },
  places: @stored_places,
  titles: Titles { by_id: @titles_slot.value.by_id },
}

// All of it that still counts.
pub live remaining = @whole.without_forgotten(@forgotten_entries)

// A new order arrives behind this many, even if some of them have been deleted.
pub live order_count = @stored_places.size

pub fn forget(id: Str) {
  if @whole.entry_to_forget(id) is some(entry) { entry_store.put(entry) }
}

// Returns true if any of the three had changed.
pub fn read_again() -> Bool {
  before = copy @changes
  @progress_slot.read_again()
  @orders_slot.read_again()
  @titles_slot.read_again()
  @changes != before
}
