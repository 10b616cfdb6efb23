import ./items { Shape }

test "every order arrives unfinished, and can be finished for three stars" {
  order = all[each(0..all.size)]
  expect order.inspect(order.as_delivered()).spare < 0
  finished = order.inspect(order.foreman_load())
  expect finished.has_passed() and order.stars_for(finished.spare) == 3
}

test "orders, and the items on each, can be told apart" {
  expect Set.of(all.map(order => order.id)).size == all.size
  for order in all {
    expect Set.of(order.items.map(item => item.name)).size == order.items.size
  }
}

// Players' saves know an order by its id, so a new order may join these, but none may be renamed.
test "every order that a save can name is still in the book" {
  for id in [
    "three-drums", "elbow-room", "mind-the-nails", "the-runts", "spooning", "the-cactus",
    "lumber-yard", "band-on-tour", "three-elbows", "museum-loan", "the-hedgehog", "closing-time",
  ] {
    expect all.any(order => order.id == id)
  }
}

// A save holds only layouts, so a best keeps its score and stars only while its order stays the
// same. A new order is added to this file, and what's there is never edited.
const published: [u8] = embed "golden/published_orders.txt"

test "every order is just as it was published" {
  entries = published.utf8_lossy().trim().split_text("\n\n").list()
  expect entries.size == all.size
  for i, order in all { expect terms(order) == entries[i] }
}

fn terms(order: Order) -> Text {
  var text = "{order.id}: roll of {order.roll_inches} inches, "
  text.add("stars at {spaced(order.star_marks())} tenths")
  for item in order.items {
    footing = if item.is_wobbly { "wobbly" } else { "steady" }
    text.add("\n{item.name}: {size(item.shape)}, {footing}, spikes [{spaced(item.sharp_corners)}]")
  }

  text
}

fn spaced(numbers: [Int]) -> Text { numbers.map(number => "{number}").join(" ") }

fn size(shape: Shape) -> Text {
  match shape {
    :drum(diameter) => "drum {diameter}"
    :plank(length, width) => "plank {length} by {width}"
    :crate(width, depth) => "crate {width} by {depth}"
    :ell(width, depth, arm) => "ell {width} by {depth} by {arm}"
  }
}

test "three drums need the triangle between their middles, and about one drum's girth" {
  // True circles would need 110.91 inches of the 120, and 48 flat sides need a shade less.
  expect all[0].foreman_spare() == 92
}

test "stars come at nothing, a half and three quarters of what the foreman saves" {
  expect [-1, 0, 45, 46, 68, 69, 200].map(spare => all[0].stars_for(spare)) == [0, 1, 1, 2, 2, 3, 3]
}
