import random
import ./bench
import ./items { Item, Shape }
import ./order_book
import ./samples { crates, near_misses, row_of_three, rows }

test "the foreman's three drums get a roll of 122 inches, and set the stars" {
  order = publish("Trio", order_book.all[0].foreman_load())
  expect order.roll_inches == 122 and order.foreman == order_book.all[0].foreman
  expect order.star_marks() == [0, 56, 84] and order.foreman_spare() == 112
}

test "each of the foreman's twelve layouts can be published" {
  rolls = order_book.all.map(order => publish("Copy", order.foreman_load()).roll_inches)
  expect rolls == [122, 132, 127, 153, 140, 133, 132, 156, 149, 145, 145, 163]
}

test "a row of crates that needs 80.0 inches gets exactly 88, and can be beaten" {
  order = publish("Row", row_of_three())
  expect order.roll_inches == 88 and order.foreman_spare() == 80
  (x, y, spare, stars) = each((200, 0, 80, 3), (220, 0, 60, 3), (221, 0, 59, 2), (0, 200, 138, 3))
  report = order.inspect(crates(10, [Pose(-200, 0, 0), Pose(0, 0, 0), Pose(x, y, 0)]))
  expect report.spare == spare and order.stars_for(spare) == stars
}

test "a title has 1 to 24 characters" {
  expect publish("é".repeat(each(1, 24)), row_of_three()).roll_inches == 88
  for title in ["", "é".repeat(25)] {
    expect publish(title, row_of_three()) fails Refusal.title_length
  }
}

test "two items aren't enough" {
  expect publish("Pair", each(row_of_three().without(0), Load.empty())) fails Refusal.too_few_items
}

fn near_miss(index: Int) -> Load {
  miss = near_misses()[index]
  Load.of(order_book.all[miss.order_index].items, miss.poses) else panic("a near miss fits")
}

test "nothing may be loose or bare" {
  expect publish("Loose", near_miss(0)) fails Refusal.unsafe(1, 0)
  expect publish("Bare", near_miss(1)) fails Refusal.unsafe(0, 2)
}

test "a load whose roll would reach however it's delivered is refused" {
  expect publish("Nine", rows(3, 22, 24)) fails Refusal.film_reaches
}

test "a delivery that the film only just reaches round is refused" {
  row = row_of_three()
  delivery = [Pose(-200, 0, 0), Pose(0, 0, 0), Pose(280, 0, 0)]
  expect assemble("Row", row.items(), row.poses(), delivery) fails Refusal.film_reaches
  expect assemble("Row", row.items(), row.poses(), delivery[..2] + [Pose(281, 0, 0)]).roll_inches
    == 88
}

test "the title, the items and the foreman's layout each tell orders apart, and the delivery doesn't" {
  row = row_of_three()
  order = publish("Row", row)
  wobbly = bench.change(row, 0, Item { ..order.items[0], is_wobbly: true })
  ids = [order.id, id_for("row", row), id_for("Row", wobbly), id_for("Row", rows(1, 10, 11))]
  expect Set.of(ids).size == 4
  expect assemble("Row", row.items(), row.poses(), rows(1, 10, 30).poses()).id == order.id
}

test "whatever is heaped on the bench is published short of film, and wraps for three stars" {
  var dice = random.new(each(1..=20)), load = Load.empty()
  for i in 0..dice.between(3, 8) {
    shape: Shape = match dice.below(4) {
      0 => :drum(dice.between(8, 16))
      1 => :plank(dice.between(12, 40), dice.between(4, 8))
      2 => :crate(dice.between(8, 16), dice.between(8, 24))
      else => :ell(dice.between(16, 32), 16, dice.between(6, 12))
    }

    load = bench.add(load, Item { name: Label("{i}"), shape })
  }

  order = publish("Heap", load)
  expect order.inspect(order.as_delivered()).spare < 0
  expect order.inspect(load).has_passed() and order.stars_for(order.inspect(load).spare) == 3
}
