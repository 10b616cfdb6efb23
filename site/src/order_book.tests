test "every order arrives unfinished, and can be finished for three stars" {
  order = all[each(0..all.size)]
  expect order.inspect(order.as_delivered()).spare < 0
  finished = order.inspect(order.foreman_load())
  expect finished.has_passed() and order.stars_for(finished.spare) == 3
}

test "orders, and the items on each, can be told apart" {
  expect Set.of(all.map(order => order.id)).size == all.size
  for order in all {
    expect Set.of(order.items.map(item => item.name)).size == order.items.size
  }
}

// Players' saves know an order by its id, so a new order may join these, but none may be renamed.
test "every order that a save can name is still in the book" {
  for id in [
    "three-drums", "elbow-room", "mind-the-nails", "the-runts", "spooning", "the-cactus",
    "lumber-yard", "band-on-tour", "three-elbows", "museum-loan", "the-hedgehog", "closing-time",
  ] {
    expect all.any(order => order.id == id)
  }
}

test "three drums need the triangle between their middles, and about one drum's girth" {
  // True circles would need 110.91 inches of the 120, and 48 flat sides need a shade less.
  expect all[0].foreman_spare() == 92
}

test "stars come at nothing, a half and three quarters of what the foreman saves" {
  expect [-1, 0, 45, 46, 68, 69, 200].map(spare => all[0].stars_for(spare)) == [0, 1, 1, 2, 2, 3, 3]
}
