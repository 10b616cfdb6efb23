// The player's own orders, oldest first. Each is kept as its link's code, and is checked again as
// it's read. One that breaks a rule is passed over, and doesn't spoil the rest.
import json { Json }
import ./order_codes
import ./orders { Order }
import ./own_orders { is_fair }
import ./refusals { Refusal }

pub const max_orders = 50

pub data Shelf { codes: List<Text> = [] }
pub Shelf is Json

pub fn Shelf.orders(self) -> List<Order> {
  claim result.size <= 50 and every order in result { is_fair(order) }
  claim every i, order in result {
    every earlier in 0..i { result[earlier].id != order.id }
  }

  var found = List<Order>()
  for code in @codes {
    order = order_codes.read(code) else continue
    if found.size < max_orders and found.all(other => other.id != order.id) { found.push(order) }
  }

  found
}

// Returns false if the order is already kept.
pub fn Shelf.add(edit self, order: Order) -> Bool {
  spec is_kept = any other in old @orders() { other.id == order.id }
  claim fails == (not is_kept and old @orders().size == 50)
  claim if succeeds { result == not is_kept }
  claim if fails or is_kept {
    @codes == old @codes
  } else {
    @codes == old @codes + [order_codes.write(order)]
  }

  kept = @orders()
  if kept.any(other => other.id == order.id) { return false }
  if kept.size == max_orders { fail Refusal.shelf_full }
  @codes.push(order_codes.write(order))
  true
}

pub fn Shelf.remove(edit self, id: Str) {
  claim @codes == (old @codes).filter(code => not is_code_of(code, id))

  @codes.retain(code => not is_code_of(code, id))
}

fn is_code_of(code: Str, id: Str) -> Bool { order_codes.read(code)?.id == id }
