// The player's own orders, oldest first. Each is kept as its link's code, and is checked again as
// it's read. One that breaks a rule is passed over, and doesn't spoil the rest.
import ./entries { Arrival, Entry }
import ./order_codes
import ./orders { Order }
import ./own_orders { is_fair }
import ./refusals { Refusal }
import ./titles { Titles }

pub const max_orders = 50

pub data PlaceInLine { arrival: Arrival, order: Order }

// All the orders that want a place, oldest first, with the titles that they were shelved with. They
// are those in `placed`, and those that the entries shelve. Ids settle a tie, so the line is the
// same in every tab.
pub fn line_up(placed: [PlaceInLine], saved: [Entry]) -> List<Order> {
  claim if placed.all(place => is_fair(place.order)) {
    every order in result { is_fair(order) }
  }

  // Whatever else has been saved, an order is in line until it's deleted itself.
  claim every place in placed { result.has(place.order) }
  claim every entry in saved {
    if entry.fact is :shelved(code, _) and read(code) is some(order) and order.id == entry.id {
      result.has(order)
    }
  }

  var stored: List<PlaceInLine> = placed, waiting = List<Order>()
  for i, entry in saved {
    invariant every place in placed { stored.has(place) }
    invariant every done in saved[..i] {
      if done.fact is :shelved(code, _) and read(code) is some(order) and order.id == done.id {
        waiting.has(order) or any place in stored { place.order == order }
      }
    }

    invariant every place in stored { placed.has(place) or is_fair(place.order) }
    invariant every order in waiting { is_fair(order) }

    :shelved(code, stamp) = entry.fact else continue
    order = read(code) else continue
    if order.id != entry.id { continue }
    if stamp is some(arrival) {
      stored.push(PlaceInLine { arrival, order })
    } else {
      waiting.push(order)
    }
  }

  stored.sort_by(place => (place.arrival.earlier_count, place.arrival.at, place.order.id[..]))
  line = stored.map(place => place.order) + waiting
  prove every place in stored { line.has(place.order) }
  line
}

pub fn first_fifty(line: [Order]) -> List<Order> {
  claim result.size <= 50 and every order in result { line.has(order) }
  claim every i, order in result {
    every earlier in 0..i { result[earlier].id != order.id }
  }

  // An order is only left out if all fifty places are taken.
  claim result.size == 50 or every order in line { result.any(other => other.id == order.id) }

  var found = List<Order>()
  for order in line {
    if found.size < max_orders and found.all(other => other.id != order.id) { found.push(order) }
  }

  found
}

// The ids of the orders that were shelved behind the first fifty, as tabs that add at once can do.
pub fn left_over(line: [Order], saved: [Entry]) -> List<Text> {
  // No order that has a place is turned away, and none is while there's room.
  claim every id in result {
    every order in first_fifty(line) { order.id != id }
  }

  claim result.is_empty() or first_fifty(line).size == 50

  placed = first_fifty(line)
  line.map(order => order.id).filter(id => {
    placed.all(order => order.id != id)
      and saved.any(entry => entry.id == id and entry.fact is :shelved(_, _))
  })
}

// Returns the entry that shelves the order, or none if it's already kept.
pub fn admit(shelved: [Order], titles: Titles, order: Order) -> Entry? {
  spec is_kept = titles.has(shelved, order.title, order)
  claim fails == (not is_kept and shelved.size == 50)
  claim if succeeds { (result is none) == is_kept }
  claim if succeeds and result is some(entry) {
    entry.fact == :shelved(order_codes.write(order) + spare_suffix(shelved, order.id), none)
  }

  // A new order never takes over another's place, draft, best or title.
  claim if succeeds and result is some(entry) {
    every other in shelved { other.id != entry.id }
  }

  kept = titles.apply(shelved)
  if own_orders.find_same(kept, order.title, order.items, order.foreman) is not none { return none }
  if shelved.size == max_orders { fail Refusal.shelf_full }
  suffix = spare_suffix(shelved, order.id)
  Entry { id: order.id + suffix, fact: :shelved(order_codes.write(order) + suffix, none) }
}

// A renamed order still has the id that its old link gives. So if that link is shelved again, its
// code and its id both get a suffix, such as ".2".
fn spare_suffix(shelved: [Order], id: Str) -> Text {
  var suffix = "", count = 1
  while shelved.any(other => other.id == id + suffix) {
    count += 1
    suffix = ".{count}"
  }

  suffix
}

pub fn read(code: Str) -> Order? {
  claim if result is some(order) { is_fair(order) }

  suffix_at = code.find('.') else code.size
  order = try order_codes.read(code[..suffix_at])
  Order { ..order, id: order.id + code[suffix_at..] }
}
