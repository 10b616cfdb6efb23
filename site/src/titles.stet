// The titles that the player has given their orders since they were shelved. They're kept apart
// from the orders, so renaming one can't change its id, or anything that's saved under that.
import ./entries { Entry }
import ./item_rules
import ./labels { Label }
import ./orders { Order }
import ./own_orders
import ./progress { Progress }
import ./refusals { Refusal }

pub data Titles { by_id: Map<Text, Text> = Map() }

// The orders as the player knows them.
pub fn Titles.apply(self, shelved: [Order]) -> List<Order> {
  // Whatever was saved, each order keeps its place and everything but its title.
  claim result.size == shelved.size
  claim every i, order in shelved { result[i] == Order { ..order, title: @title_of(order) } }
  claim every i, order in shelved { own_orders.is_fair(result[i]) == own_orders.is_fair(order) }

  shelved.map(order => Order { ..order, title: @title_of(order) })
}

// A saved title that breaks the rule is passed over, since no link could carry it.
pub fn Titles.title_of(self, order: Order) -> Label {
  claim result == order.title or item_rules.is_label(Str(result), 24)

  title = @by_id.get(order.id) else return order.title
  if item_rules.is_label(title, own_orders.max_title_length) { Label(title) } else { order.title }
}

// These titles, with those that the entries give in their place.
pub fn Titles.with_renames(self, saved: [Entry]) -> Titles {
  claim every id: Text {
    if saved.any(entry => entry.id == id and entry.fact is :titled(_)) {
      result.by_id.get(id) is some(title) and saved.has(Entry { id, fact: :titled(title) })
    } else {
      result.by_id.get(id) == @by_id.get(id)
    }
  }

  var renamed = copy self
  for entry in saved {
    if entry.fact is :titled(title) { renamed.by_id[entry.id] = title }
  }

  renamed
}

// Returns the entry that renames the order, or none if it has that title already.
pub fn Titles.entry_for_rename(self, shelved: [Order], id: Str, typed: Str) -> Entry? {
  spec wanted = item_rules.tidied(typed)
  spec target = shelved.first_where(other => other.id == id)
  claim if target is none { fails }
  claim if target is some(order) {
    if wanted == item_rules.tidied(Str(@title_of(order))) {
      succeeds and result is none
    } else {
      succeeds == (item_rules.is_label(wanted, 24) and not @has(shelved, Label(wanted), order))
        and (fails
          or (result is some(entry) and @with_renames([entry]).title_of(order) == Label(wanted)))
    }
  }

  // No other order's title changes.
  claim if succeeds and result is some(entry) {
    every other: Order {
      other.id == id or @with_renames([entry]).title_of(other) == @title_of(other)
    }
  }

  // If every order could be told from the rest, it still can, so no order's link opens another.
  claim if succeeds and result is some(entry) and are_apart(self, shelved) {
    are_apart(@with_renames([entry]), shelved)
  }

  kept = @apply(shelved)
  order = kept.first_where(other => other.id == id) else fail Refusal.order_gone
  title = item_rules.tidied(typed)

  // A title that came by link may not have had its accents joined.
  if title == item_rules.tidied(Str(order.title)) { return none }
  if not item_rules.is_label(title, own_orders.max_title_length) { fail Refusal.title_length }
  if own_orders.find_same(kept, Label(title), order.items, order.foreman) is not none {
    fail Refusal.order_doubled
  }

  Entry { id, fact: :titled(title) }
}

// Whatever titles are saved, and whatever progress, an order's draft, best and stars are the same.
pub proof fn keeps_progress(titles: Titles, shelved: [Order], i: Int, saved: Progress, spare: Int) {
  require 0 <= i < shelved.size

  spec order = shelved[i]
  spec renamed = titles.apply(shelved)[i]
  claim saved.draft(renamed) == saved.draft(order)
  claim saved.best_load(renamed) == saved.best_load(order)
  claim saved.best_score(renamed) == saved.best_score(order)
  claim renamed.stars_for(spare) == order.stars_for(spare)
}

// What follows states the rules for the prover, apart from the code that applies them.

// One of the orders goes by this title, and has the same items and foreman's layout as `like`.
pub spec fn Titles.has(self, shelved: [Order], title: Label, like: Order) -> Bool {
  any other in shelved {
    @title_of(other) == title and other.items == like.items and other.foreman == like.foreman
  }
}

spec fn are_apart(titles: Titles, shelved: [Order]) -> Bool {
  every i, a in shelved {
    every j, b in shelved {
      i == j
        or (a.id != b.id
          and (titles.title_of(a) != titles.title_of(b)
            or a.items != b.items
            or a.foreman != b.foreman))
    }
  }
}
