// What deleting and adding an order do to the list, once all that's saved is put together as
// ledger.stet does. None of this is built into the page.
import ./earlier_saves { EarlierSave }
import ./entries { Arrival, Entry, is_end_of_time }
import ./orders { Order }
import ./shelf { PlaceInLine, shelves }

// A deleted order leaves the line, and every other stays in it, with the arrival that it had.
pub proof fn deleting_takes_one_order(
  earlier: EarlierSave,
  before: [Entry],
  after: [Entry],
  id: Str,
) {
  require is_deletion(earlier, before, after, id)

  spec placed_before = earlier.without_forgotten(before).places
  spec placed_after = earlier.without_forgotten(after).places
  claim if shelf.line_up(placed_before, before) returns was
      and shelf.line_up(placed_after, after) returns left {
    every order: Order { left.has(order) == (order.id != id and was.has(order)) }
  }

  claim if shelf.oldest_first(placed_before, before) returns was
      and shelf.oldest_first(placed_after, after) returns left {
    every place: PlaceInLine { left.has(place) == (place.order.id != id and was.has(place)) }
  }

  // The order goes from the earlier save and from the entries, which are all that the line has.
  prove every other: Text {
    other == id
      or after.has(Entry { id: other, fact: :forgotten })
        == before.has(Entry { id: other, fact: :forgotten })
  }

  prove every place: PlaceInLine {
    placed_after.has(place) == (place.order.id != id and placed_before.has(place))
  }

  prove every entry: Entry {
    if entry.fact is :shelved(_, _) { after.has(entry) == (entry.id != id and before.has(entry)) }
  }

  prove every order: Order {
    (any entry in after { shelves(entry, order) })
      == (order.id != id and any entry in before { shelves(entry, order) })
  }

  prove every order: Order {
    placed_after.any(place => place.order == order)
      == (order.id != id and placed_before.any(place => place.order == order))
  }
}

// Its draft, best and title go too, and nothing that's saved of another order does.
pub proof fn deleting_takes_all_of_it(
  earlier: EarlierSave,
  before: [Entry],
  after: [Entry],
  id: Str,
) {
  require is_deletion(earlier, before, after, id)

  spec was = earlier.without_forgotten(before)
  spec left = earlier.without_forgotten(after)
  claim not left.progress.with_drafts(after).drafts.has(id)
  claim not left.titles.with_renames(after).by_id.has(id)
  claim not left.progress.bests.has(id) and entries.wraps_of(after, id).is_empty()
  claim every entry: Entry { entry.id == id or after.has(entry) == before.has(entry) }
  claim every other: Text {
    other == id
      or (left.progress.drafts.get(other) == was.progress.drafts.get(other)
        and left.progress.bests.get(other) == was.progress.bests.get(other)
        and left.titles.by_id.get(other) == was.titles.by_id.get(other))
  }
}

// The entries have been changed as `saves.forget` changes them.
spec fn is_deletion(earlier: EarlierSave, before: [Entry], after: [Entry], id: Str) -> Bool {
  every entry: Entry {
    after.has(entry)
      == ((before.has(entry) and not entries.to_erase(before, id).has(entry))
        or earlier.entry_to_forget(id) == entry)
  }
}

// A new order is stored at the end of the line, whatever the clock said when the others were.
pub proof fn adding_goes_last(
  placed: [PlaceInLine],
  before: [Entry],
  after: [Entry],
  added: Entry,
  order: Order,
  now: Arrival,
  line: [PlaceInLine],
) {
  require line == shelf.oldest_first(placed, after)
  require shelves(added, order)
  require every entry: Entry {
    after.has(entry) == (before.has(entry) or entry == added.stamped(before, now))
  }

  // This is how earlier_saves.stet dates its orders, and counts them for `now`.
  require every place in placed {
    place.arrival.earlier_count <= now.earlier_count and place.arrival.at == Moment.epoch()
  }

  // It takes a clock that's past the start of 1970, and no order that's dated to the end of time.
  require now.at > Moment.epoch()
  require every entry in before {
    if entry.fact is :shelved(_, some(arrival)) { not is_end_of_time(arrival.at) }
  }

  claim line.size > 0 and line[line.size - 1].order == order

  // Its place is in the line, and every other place is before it.
  spec stamped = added.stamped(before, now)
  :shelved(_, some(newest)) = stamped.fact else return
  spec last = PlaceInLine { arrival: newest, order }
  prove after.has(stamped) and shelves(stamped, order)
  prove line.has(last)
  prove every place in line { place == last or shelf.is_before(place.arrival, newest) }
}
