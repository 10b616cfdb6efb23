// The player's own orders, oldest first. Each is kept as its link's code, and is checked again as
// it's read. One that breaks a rule is passed over, and doesn't spoil the rest.
import json { Json }
import ./order_codes
import ./orders { Order }
import ./own_orders { is_fair }
import ./refusals { Refusal }
import ./titles { Titles }

pub const max_orders = 50

pub data Shelf { codes: List<Text> = [] }
pub Shelf is Json

// Each has the title that it was shelved with.
pub fn Shelf.orders(self) -> List<Order> {
  claim result.size <= 50 and every order in result { is_fair(order) }
  claim every i, order in result {
    every earlier in 0..i { result[earlier].id != order.id }
  }

  var found = List<Order>()
  for code in @codes {
    order = read(code) else continue
    if found.size < max_orders and found.all(other => other.id != order.id) { found.push(order) }
  }

  found
}

// Returns the id that the order is shelved under, or none if it's already kept.
pub fn Shelf.add(edit self, order: Order, titles: Titles = Titles {}) -> Text? {
  spec is_kept = titles.has(old @orders(), order.title, order)
  claim fails == (not is_kept and old @orders().size == 50)
  claim if succeeds { (result is none) == is_kept }
  claim if fails or is_kept {
    @codes == old @codes
  } else {
    @codes == old @codes + [order_codes.write(order) + spare_suffix(old @orders(), order.id)]
  }

  // A new order never takes over another's draft, best or title.
  claim if succeeds and result is some(id) {
    every other in old @orders() { other.id != id }
  }

  shelved = @orders()
  kept = titles.apply(shelved)
  if own_orders.find_same(kept, order.title, order.items, order.foreman) is not none { return none }
  if shelved.size == max_orders { fail Refusal.shelf_full }
  suffix = spare_suffix(shelved, order.id)
  @codes.push(order_codes.write(order) + suffix)
  order.id + suffix
}

// A renamed order still has the id that its old link gives. So if that link is shelved again, its
// code and its id both get a suffix, such as ".2".
fn spare_suffix(shelved: [Order], id: Str) -> Text {
  var suffix = "", count = 1
  while shelved.any(other => other.id == id + suffix) {
    count += 1
    suffix = ".{count}"
  }

  suffix
}

fn read(code: Str) -> Order? {
  suffix_at = code.find('.') else code.size
  order = try order_codes.read(code[..suffix_at])
  Order { ..order, id: order.id + code[suffix_at..] }
}

pub fn Shelf.remove(edit self, id: Str) {
  claim @codes == (old @codes).filter(code => not is_code_of(code, id))

  @codes.retain(code => not is_code_of(code, id))
}

fn is_code_of(code: Str, id: Str) -> Bool { read(code)?.id == id }
