// The player's own orders, oldest first. Each is kept as its link's code, and is checked again as
// it's read. One that breaks a rule is passed over, and doesn't spoil the rest.
import ./entries { Arrival, Entry }
import ./order_codes
import ./orders { Order }
import ./own_orders { is_fair }
import ./refusals { Refusal }
import ./titles { Titles }

pub const max_orders = 50

pub data PlaceInLine { arrival: Arrival, order: Order }

// All the orders that want a place, oldest first, with the titles that they were shelved with. They
// are those in `placed`, and those that the entries shelve. Ids settle a tie, so the line is the
// same in every tab.
pub fn line_up(placed: [PlaceInLine], saved: [Entry]) -> List<Order> {
  claim if placed.all(place => is_fair(place.order)) {
    every order in result { is_fair(order) }
  }

  // Whatever else has been saved, an order is in line until it's deleted itself.
  claim every place in placed { result.has(place.order) }
  claim every entry in saved {
    if entry.fact is :shelved(code, _) and read(code) is some(order) and order.id == entry.id {
      result.has(order)
    }
  }

  // Nothing else is, and those that are stored come first.
  claim result[..oldest_first(placed, saved).size]
    == oldest_first(placed, saved).map(place => place.order)
  claim every order in result {
    placed.any(place => place.order == order) or any entry in saved { shelves(entry, order) }
  }

  stored = oldest_first(placed, saved)
  waiting = saved.filter_map(entry => waiting_in(entry))
  line = stored.map(place => place.order) + waiting
  prove every place in stored { line.has(place.order) }
  prove every entry in saved {
    if entry.fact is :shelved(_, some(arrival)) and order_in(entry) is some(order) {
      stored.has(PlaceInLine { arrival, order })
    }
  }

  prove every entry in saved {
    if waiting_in(entry) is some(order) { line.has(order) }
  }

  line
}

// The line without the orders that are waiting to be stored, which have no arrival yet.
pub fn oldest_first(placed: [PlaceInLine], saved: [Entry]) -> List<PlaceInLine> {
  claim every place: PlaceInLine {
    result.has(place)
      == (placed.has(place) or any entry in saved {
        shelves(entry, place.order) and entry.fact is :shelved(_, stamp) and stamp == place.arrival
      })
  }

  claim every later in 0..result.size {
    every earlier in 0..later {
      is_before(result[earlier].arrival, result[later].arrival)
        or (result[earlier].arrival == result[later].arrival
          and result[earlier].order.id <= result[later].order.id)
    }
  }

  var line = placed + saved.filter_map(entry => place_in(entry))
  line.sort_by(place => (place.arrival.earlier_count, place.arrival.at, place.order.id[..]))
  line
}

fn place_in(entry: Entry) -> PlaceInLine? {
  :shelved(_, some(arrival)) = entry.fact else return none
  PlaceInLine { arrival, order: try order_in(entry) }
}

fn waiting_in(entry: Entry) -> Order? {
  if entry.fact is :shelved(_, none) { order_in(entry) } else { none }
}

fn order_in(entry: Entry) -> Order? {
  :shelved(code, _) = entry.fact else return none
  order = try read(code)
  if order.id == entry.id { order } else { none }
}

pub fn first_fifty(line: [Order]) -> List<Order> {
  claim result.size <= 50 and every order in result { line.has(order) }
  claim every i, order in result {
    every earlier in 0..i { result[earlier].id != order.id }
  }

  // An order is only left out if all fifty places are taken.
  claim result.size == 50 or every order in line { result.any(other => other.id == order.id) }

  var found = List<Order>()
  for order in line {
    if found.size < max_orders and found.all(other => other.id != order.id) { found.push(order) }
  }

  found
}

// The ids of the orders that were shelved behind the first fifty, as tabs that add at once can do.
pub fn left_over(line: [Order], saved: [Entry]) -> List<Text> {
  // No order that has a place is turned away, and none is while there's room.
  claim every id in result {
    every order in first_fifty(line) { order.id != id }
  }

  claim result.is_empty() or first_fifty(line).size == 50

  placed = first_fifty(line)
  line.map(order => order.id).filter(id => {
    placed.all(order => order.id != id)
      and saved.any(entry => entry.id == id and entry.fact is :shelved(_, _))
  })
}

// Returns the entry that shelves the order, or none if it's already kept.
pub fn admit(shelved: [Order], titles: Titles, order: Order) -> Entry? {
  spec is_kept = titles.has(shelved, order.title, order)
  claim fails == (not is_kept and shelved.size == 50)
  claim if succeeds { (result is none) == is_kept }
  claim if succeeds and result is some(entry) {
    entry.fact == :shelved(order_codes.write(order) + spare_suffix(shelved, order.id), none)
  }

  // A new order never takes over another's place, draft, best or title.
  claim if succeeds and result is some(entry) {
    every other in shelved { other.id != entry.id }
  }

  kept = titles.apply(shelved)
  if own_orders.find_same(kept, order.title, order.items, order.foreman) is not none { return none }
  if shelved.size == max_orders { fail Refusal.shelf_full }
  suffix = spare_suffix(shelved, order.id)
  Entry { id: order.id + suffix, fact: :shelved(order_codes.write(order) + suffix, none) }
}

// A renamed order still has the id that its old link gives. So if that link is shelved again, its
// code and its id both get a suffix, such as ".2".
fn spare_suffix(shelved: [Order], id: Str) -> Text {
  var suffix = "", count = 1
  while shelved.any(other => other.id == id + suffix) {
    count += 1
    suffix = ".{count}"
  }

  suffix
}

pub fn read(code: Str) -> Order? {
  claim if result is some(order) { is_fair(order) }

  suffix_at = code.find('.') else code.size
  order = try order_codes.read(code[..suffix_at])
  Order { ..order, id: order.id + code[suffix_at..] }
}

// What follows states the rules for the prover, apart from the code that applies them.

pub spec fn shelves(entry: Entry, order: Order) -> Bool {
  entry.fact is :shelved(code, _) and read(code) == order and order.id == entry.id
}

pub spec fn is_before(a: Arrival, b: Arrival) -> Bool {
  a.earlier_count < b.earlier_count or (a.earlier_count == b.earlier_count and a.at < b.at)
}
