import ./order_book
import ./samples { dozen_drums, row_of_three, rows }

test "a delivery is short of film, and leaves no item where the foreman had it" {
  order = order_book.all[each(0..12)]
  scattered = scatter(order.foreman_load(), order.roll()) else panic("no delivery was found")
  expect scattered.items() == order.items and order.inspect(scattered).spare < 0
  for i, pose in scattered.poses() { expect pose.at != order.foreman[i].at }
}

test "a delivery is found even when it takes nearly the whole pallet" {
  // With an item in each corner that they can fill, these take 288.0, 288.0, 276.8 and 251.7
  // inches.
  (load, roll) = each(
    (rows(3, 21, 21), 2860),
    (rows(4, 17, 17), 2860),
    (dozen_drums(13), 2750),
    (row_of_three(), 2500),
  )
  scattered = scatter(load, roll) else panic("no delivery was found")
  expect girth(scattered) > roll
}

test "there's no delivery if the roll would always reach" {
  (load, roll) = each((rows(3, 22, 24), 3080), (row_of_three(), 2600))
  expect scatter(load, roll) is none
}
