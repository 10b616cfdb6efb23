// Players' orders. Each one is made by `assemble`, whether it's from the bench, a link or a save.
import codec
import json
import sha256
import ./film
import ./inspection
import ./item_rules
import ./items { Item }
import ./labels { Label }
import ./load { Load }
import ./orders { Order }
import ./pieces { Pose }
import ./refusals { Refusal }
import ./scattering

pub const min_items = 3
pub const max_title_length = 24

// An order is short of film as delivered, and its foreman's layout wraps for three stars.
pub spec fn is_fair(order: Order) -> Bool {
  delivered = Load.of(order.items, order.delivered) else return false
  packed = Load.of(order.items, order.foreman) else return false

  order.inspect(delivered).spare < 0
    and order.inspect(packed).has_passed()
    and order.stars_for(order.inspect(packed).spare) == 3
}

pub fn publish(title: Str, packed: Load) -> Order {
  claim if succeeds {
    is_fair(result) and result.items == packed.items() and result.foreman == packed.poses()
  }

  delivered = scattering.scatter(packed, 10 * roll_if_sound(packed)) else fail Refusal.film_reaches
  assemble(title, packed.items(), packed.poses(), delivered.poses())
}

pub fn assemble(title: Str, packing_list: [Item], foreman: [Pose], delivered: [Pose]) -> Order {
  claim if succeeds { is_fair(result) }
  claim if succeeds {
    item_rules.is_allowed(result.items)
      and result.items.size >= 3
      and item_rules.is_label(title, 24)
  }

  claim if succeeds {
    result.title == Label(title)
      and result.items == packing_list
      and result.foreman == foreman
      and result.delivered == delivered
  }

  claim if succeeds and Load.of(packing_list, foreman) is some(load) {
    result.roll_inches == roll_for(result.inspect(load).needed())
  }

  // An item has to be checked before its outline is worked out.
  item_rules.check(packing_list)
  packed = Load.of(packing_list, foreman) else fail Refusal.no_room
  order = Order {
    id: id_for(title, packed),
    title: Label(title),
    note: "A player wrote this order, and is its foreman.",
    roll_inches: roll_if_sound(packed),
    items: packing_list,
    delivered,
    foreman,
  }

  scattered = Load.of(order.items, delivered) else fail Refusal.no_room
  if order.inspect(scattered).spare >= 0 { fail Refusal.film_reaches }
  if not item_rules.is_label(title, max_title_length) { fail Refusal.title_length }
  order
}

// The roll's inches, for a load that's fit to be a foreman's.
fn roll_if_sound(packed: Load) -> Int {
  spec path = film.around(packed.corners())
  claim succeeds
    == (packed.pieces.size >= 3
      and inspection.holds_all_wobblers(packed, path)
      and inspection.buries_all_corners(packed, path))
  claim if succeeds { result == roll_for(film.length(path)) }

  if packed.pieces.size < min_items { fail Refusal.too_few_items }
  report = inspection.inspect(packed, inspection.ample_roll)
  (loose, bare) = (report.loose_pieces.size, report.bare_corners.size)
  if loose > 0 or bare > 0 { fail Refusal.unsafe(loose, bare) }
  roll_for(report.needed())
}

// `needed` is in tenths of an inch, and the roll is in whole inches.
pub fn roll_for(needed: Int) -> Int {
  // It's the shortest roll that has 110 percent of what's needed.
  claim 100 * (10 * result) >= 110 * needed > 100 * (10 * (result - 1))

  (needed * 11).ceil_div(100)
}

// An order is known by its title, its items and its foreman's layout.
pub fn find_same(kept: [Order], title: Label, packing_list: [Item], foreman: [Pose]) -> Order? {
  kept.first_where(order => {
    order.title == title and order.items == packing_list and order.foreman == foreman
  })
}

// Drafts and bests are saved under this, so it mustn't change, even when the order is renamed.
pub fn id_for(title: Str, packed: Load) -> Text {
  contents = json.encode(title) + json.encode(packed.items()) + json.encode(packed.poses())
  "own-{codec.base64_url(sha256.sha256(contents))}"
}
