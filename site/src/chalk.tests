import colors
import palette
import random
import test_tabs { BrowserTab, css, open_tab }
import ./geometry { Point }
import ./order_book
import ./pieces { Pose }
import ./playing { choose, drag, piece, place_of }
import ./sliding
import ./storing { open_order }

with test_tabs

test "each hint chalks one more item, and the next order starts clean" {
  tab = open_tab("/")
  tab.click("Hint")
  expect tab.texts(css(".chalk-name")) == ["Olive oil"]
  tab.click("Hint")
  tab.click("Hint")
  tab.press("h")
  expect tab.texts(css(".chalk-name")) == ["Olive oil", "Molasses", "Pickles"]
  expect tab.is_disabled("Hint")
  choose(tab, "Closing Time")
  expect tab.count(css(".chalk, .chalk-name")) == 0

  // The foreman has the desk at (-230, -160), turned three quarters of the way round.
  tab.press("h")
  outline = "-450,120 -450,-60 -190,-60 -190,-440 -10,-440 -10,120"
  expect tab.attribute(css(".chalk polygon"), "points") == outline
  expect tab.count(css(".chalk circle[cx='-10'][cy='120']")) == 1
}

test "a drum snaps to its chalk mark, until that's rubbed out" {
  tab = open_tab("/")
  mark = order_book.all[0].foreman[0].at
  tab.click("Hint")
  drag(tab, (400, -330), (500, -500))  // The molasses is delivered partly on that mark.
  drag(tab, (-360, -230), (mark.x - 10, mark.y))
  expect place_of(tab, "Olive oil") == "translate({mark.x} {mark.y}) rotate(0)"
  tab.click("Rub out")
  expect tab.count(css(".chalk, .chalk-name")) == 0
  drag(tab, (mark.x, mark.y), (mark.x - 10, mark.y))
  expect place_of(tab, "Olive oil") == "translate({mark.x - 10} {mark.y}) rotate(0)"
}

test "an arrow key snaps a drum to its chalk mark too" {
  tab = open_order(0, [Pose(150, -95, 0), Pose(-400, -400, 0), Pose(-400, 400, 0)])
  tab.press("h")
  tab.press_in(piece("Olive oil"), "right")
  expect place_of(tab, "Olive oil") == "translate(177 -88) rotate(0)"
}

test "an arrow takes a drum off its mark, and a nudge doesn't snap it back" {
  tab = open_order(0, order_book.all[0].foreman)
  tab.press("h")
  tab.press_in(piece("Olive oil"), "right")
  tab.press("shift+left")
  expect place_of(tab, "Olive oil") == "translate(196 -88) rotate(0)"
}

test "an arrow passes a mark that another drum is standing on" {
  tab = open_order(0, [Pose(150, -95, 0), Pose(177, 290, 0), Pose(-400, 400, 0)])
  tab.press("h")
  tab.press_in(piece("Olive oil"), "right")
  expect place_of(tab, "Olive oil") == "translate(170 -95) rotate(0)"
}

fn position_of(tab: BrowserTab, name: Str) -> Point {
  place = place_of(tab, name) else panic("it's on the pallet")
  numbers =
    place.replace("(", " ").replace(")", " ").words().list().filter_map(word => word.to_int())
  Point(numbers[0], numbers[1])
}

fn arrow_toward(gap: Point) -> Str {
  if gap.x.abs() < gap.y.abs() {
    return if gap.y > 0 { "down" } else { "up" }
  }

  if gap.x > 0 { "right" } else { "left" }
}

test "in every order, the arrows alone bring a stray item exactly to its mark" {
  set_time_limit(120s)
  number = each(0..order_book.all.size)
  order = order_book.all[number]
  var dice = random.new(number), load = order.foreman_load(), index = 0
  while load.poses() == order.foreman {
    index = dice.below(order.items.size)
    astray = order.foreman[index].at.plus(Point(dice.below(161) - 80, dice.below(161) - 80))
    load.move(index, sliding.push(load, index, astray))
  }

  (name, mark) = (Text(order.items[index].name), order.foreman[index].at)
  tab = open_order(number, load.poses())
  for _ in 0..=index { tab.press("h") }
  for _ in 0..10 {
    gap = mark.minus(position_of(tab, name))
    if gap != Point(0, 0) { tab.press_in(piece(name), arrow_toward(gap)) }
  }

  expect position_of(tab, name) == mark
}

fn chalked(name: Str) -> Text { css("#stage text:not(.piece *)", text: name) }

test "the front desk's chalked name has a backing where it crosses the ladder" {
  tab = open_order(11, order_book.all[11].delivered)
  tab.resize(1280, 800)
  tab.click("Hint")
  expect tab.attribute(chalked("Front desk"), "stroke") is not none
}

fn paint(tab: BrowserTab, target: Str, part: Str) -> colors.Color {
  colors.parse(tab.attribute(target, part) else "") else panic("it has no {part} of its own")
}

// A test can't read the screen's pixels, so this one reads what they're painted from.
test "every chalked name stands out on its own backing, above the whole load" {
  index = each(0..order_book.all.size)
  order = order_book.all[index]
  tab = open_order(index, order.delivered)
  tab.focus(piece(Str(order.items[0].name)))
  for _ in order.items { tab.press("h") }
  has_spikes = order.items.any(item => not item.sharp_corners.is_empty())
  for mark in [".piece", ".corner", ".tag", ".band", ".selection", ".chalk polygon"] {
    later = "#stage :is(text, :has(text)):not(.piece, .piece *) ~"
    expect (tab.count(css("#stage {mark}")) > 0) == (mark != ".corner" or has_spikes)
    expect tab.count(css("{later} {mark}, {later} * {mark}")) == 0
  }

  for item in order.items {
    name = chalked(Str(item.name))
    (ink, backing) = (paint(tab, name, "fill"), paint(tab, name, "stroke"))
    expect ink.alpha() == 255 and backing.alpha() == 255 and palette.contrast(ink, backing) >= 7.0
    expect tab.attribute(name, "paint-order") == "stroke"
  }
}
