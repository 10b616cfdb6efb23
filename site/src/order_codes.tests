import random
import ./order_book
import ./samples { dozen_drums, near_misses, row_order }

test "an order reads back from its code" {
  order = own_orders.publish(`Zoë & <b>#1</b> "100%"?`, order_book.all[each(0..12)].foreman_load())
  expect read(write(order)) == order
}

// This stands for the links and saves that players have, so it's never written again.
const first_link: [u8] = embed "golden/first_link.txt"

test "a link from the first version opens the same order, under the same id" {
  band = order_book.all[7]
  order = read(first_link.utf8_lossy().trim()) else panic("the link wasn't read")
  expect order.id == "own-fQAHImWeA3ymjawcF9ea2ZdkWb30MSyqvZuhnbBH0wg"
  expect order.title == "Zoë's band" and order.items == band.items and order.foreman == band.foreman
  expect order.roll_inches == 156 and order.star_marks() == [0, 73, 109]
  expect order.delivered == [
    Pose(-400, -460, 0), Pose(500, -500, 0), Pose(580, 580, 0), Pose(-600, 600, 0),
    Pose(300, 50, 5), Pose(-100, 400, 23),
  ]
}

test "a code that's cut off anywhere isn't read" {
  code = write(row_order("Row"))
  for size in 0..code.size { expect read(code[..size]) is none }
}

type Flaw =
  | overlap
  | overhang
  | loose
  | bare
  | large_drum
  | giant_drum
  | inner_spike
  | lost_spike
  | same_names
  | blank_name
  | blank_title
  | long_title
  | two_items
  | delivered_packed
  | delivered_overlapping

test "an order that breaks any one rule isn't read" {
  var order = own_orders.publish("Pews", order_book.all[4].foreman_load())
  match Flaw.all[each(0..Flaw.all.size)] {
    :overlap => order.foreman[3] = order.foreman[0]
    :overhang => order.foreman[4] = Pose(-10_000, 0, 0)
    :loose => order.foreman = near_misses()[0].poses
    :bare => order.items[0].sharp_corners = [3, 4, 5]
    :large_drum => order = with_drum(25)
    :giant_drum => order = with_drum(Int.max_value())
    :inner_spike => order.items[0].sharp_corners = [2, 3, 4]
    :lost_spike => order.items[0].sharp_corners = [6]
    :same_names => order.items[3].name = "CANDLES"
    :blank_name => order.items[3].name = " "
    :blank_title => order.title = " "
    :long_title => order.title = Label("x".repeat(25))
    :two_items => {
      order = with_drum(8)
      order.items.truncate(2)
    }
    :delivered_packed => order.delivered = order.foreman
    :delivered_overlapping => order.delivered[3] = order.delivered[2]
  }

  expect read(write(order)) is none
}

// An order that leaves a large drum plenty of room, so that only its size can be wrong.
fn with_drum(inches: Int) -> Order {
  var order = row_order("Drum")
  order.items[2].shape = :drum(inches)
  order.foreman[2] = Pose(360, 0, 0)
  order.delivered = [Pose(-600, -600, 0), Pose(-600, 600, 0), Pose(450, 0, 0)]
  order
}

expect read(write(with_drum(24))) is not none

test "a code with a changed character is refused, or is still a fair order" {
  var dice = random.new(1)
  whole = codec.from_base64(first_link.trim()) else panic("the link is base 64")
  for _ in 0..500 {
    var bytes = copy whole
    bytes[dice.below(bytes.size)] = `0123456789-,[]"`.bytes[dice.below(15)]
    order = read(codec.base64_url(bytes)) else continue
    expect order.inspect(order.as_delivered()).spare < 0
    expect order.inspect(order.foreman_load()).has_passed()
  }
}

test "the code for twelve items is short enough to paste in a message" {
  expect write(own_orders.publish("x".repeat(24), dozen_drums(10))).size < 1200
}
