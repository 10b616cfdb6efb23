// The titles that the player has given their orders since they were shelved. They're kept apart
// from the orders, so renaming one can't change its id, or anything that's saved under that.
import json { Json }
import ./item_rules
import ./orders { Order }
import ./own_orders
import ./refusals { Refusal }

pub data Titles { by_id: Map<Text, Text> = Map() }
pub Titles is Json

// The orders as the player knows them.
pub fn Titles.apply(self, shelved: [Order]) -> List<Order> {
  // Whatever was saved, each order keeps its place and everything but its title.
  claim result.size == shelved.size
  claim every i, order in shelved { result[i] == Order { ..order, title: @title_of(order) } }

  shelved.map(order => Order { ..order, title: @title_of(order) })
}

// A saved title that breaks the rule is passed over, since no link could carry it.
pub fn Titles.title_of(self, order: Order) -> Text {
  claim result == order.title or item_rules.is_label(result, 24)

  title = @by_id.get(order.id) else return order.title
  if item_rules.is_label(title, own_orders.max_title_length) { title } else { order.title }
}

pub fn Titles.rename(edit self, shelved: [Order], id: Str, typed: Str) {
  kept = @apply(shelved)
  order = kept.first_where(other => other.id == id) else fail Refusal.order_gone
  title = item_rules.tidied(typed)

  // A title that came by link may not have had its accents joined.
  if title == item_rules.tidied(order.title) { return }
  if not item_rules.is_label(title, own_orders.max_title_length) { fail Refusal.title_length }
  if own_orders.find_same(kept, title, order.items, order.foreman) is not none {
    fail Refusal.order_doubled
  }

  @by_id[id] = title
}

pub fn Titles.forget(edit self, id: Str) {
  claim not @by_id.has(id)
  claim every other: Text { other == id or @by_id.get(other) == (old @by_id).get(other) }

  _ = @by_id.swap_remove(id)
}
