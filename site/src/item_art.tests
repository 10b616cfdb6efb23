// What the player sees has to be the shape that the rules judge. These tests read each picture back
// from the page, and place it as a browser would.
import test_tabs { BrowserTab, css, wait }
import ./order_book
import ./pieces { Piece, Pose }
import ./playing { wrap_and_wait }
import ./storing { Save, open_order, open_saved }

with test_tabs

type Spot = (F64, F64)

// The numbers in an attribute, such as "translate(10 20) rotate(15)" or "1,2 3,4".
fn numbers(tab: BrowserTab, selector: Str, name: Str) -> List<F64> {
  text = tab.attribute(css(selector), name) else ""
  text
    .replace("(", " ")
    .replace(")", " ")
    .replace(",", " ")
    .split(' ')
    .list()
    .filter_map(word => word.to_float())
}

// As in SVG, one that's left out is zero.
fn number(tab: BrowserTab, selector: Str, name: Str) -> F64 {
  numbers(tab, selector, name).first() else 0.0
}

fn turned(spot: Spot, degrees: F64) -> Spot {
  (cos, sin) = (degrees.to_radians().cos(), degrees.to_radians().sin())
  (spot.0 * cos - spot.1 * sin, spot.0 * sin + spot.1 * cos)
}

// The corners of the first thing that's drawn of the item in `holder`, which is its body.
fn drawn_corners(tab: BrowserTab, holder: Str) -> List<Spot> {
  body = "{holder} .art > :first-child"
  if numbers(tab, body, "r") is [radius] {
    // A drum's rim has a stroke, which adds two ticks.
    rim = List.filled_by(48, i => turned((radius + 2.0, 0.0), F64(i) * 7.5))
    (x, y) = (number(tab, body, "cx"), number(tab, body, "cy"))
    return rim.map(spot => (x + spot.0, y + spot.1))
  }

  if numbers(tab, body, "width") is [width] {
    (x, y, height) = (number(tab, body, "x"), number(tab, body, "y"), number(tab, body, "height"))
    return [(x, y), (x + width, y), (x + width, y + height), (x, y + height)]
  }

  points = numbers(tab, body, "points")
  List.filled_by(points.size / 2, i => (points[2 * i], points[2 * i + 1]))
}

// The rules round each corner to the nearest tick, and a picture doesn't.
fn expect_drawn_as(tab: BrowserTab, holder: Str, piece: Piece) {
  (x, y, degrees) = match numbers(tab, holder, "transform") {
    [left, down, turn] => (left, down, turn)
    [] => (0.0, 0.0, 0.0)
    else => panic("an item is moved and then turned")
  }

  drawn = drawn_corners(tab, holder).map(corner => turned(corner, degrees))
  expect drawn.size == piece.outline.size
  for i, corner in piece.outline {
    expect (x + drawn[i].0).is_near(F64(corner.x), 0.501)
    expect (y + drawn[i].1).is_near(F64(corner.y), 0.501)
  }
}

test "every item is drawn with its own outline, on the pallet and on the packing list" {
  index = each(0..order_book.all.size)
  order = order_book.all[index]
  tab = open_order(index, order.delivered)
  for i, piece in order.as_delivered().pieces {
    expect_drawn_as(tab, ".piece[aria-label='{piece.item.name}']", piece)
    expect_drawn_as(tab, ".clipboard li:nth-child({i + 1}) svg", Piece(piece.item, Pose(0, 0, 0)))
  }
}

test "the dock's picture of an order is its best wrap, or else its load as it was left" {
  order = order_book.all[7]
  var save = Save {}
  if each(true, false) {
    save.bests[order.id] = order.foreman
    save.drafts[order.id] = order.delivered
  } else {
    save.drafts[order.id] = order.foreman
  }

  tab = open_saved(save)
  tab.click("Orders")
  for i, piece in order.foreman_load().pieces {
    expect_drawn_as(tab, ".bays button:nth-child(8) svg > g:nth-child({i + 1})", piece)
  }
}

// This one takes in the styles, and whatever is drawn round an item.
test "on the screen, each kind of item covers the part of the pallet that the rules say" {
  order = order_book.all[7]
  tab = open_order(7, order.foreman)

  // The first board runs along the whole top of the pallet.
  pallet = tab.bounding_box(css("#stage g:first-of-type > .board"))
  tick = pallet.width / 1440.0
  for piece in order.foreman_load().pieces {
    box = tab.bounding_box(css(".piece[aria-label='{piece.item.name}']"))
    (xs, ys) = (piece.outline.map(corner => corner.x), piece.outline.map(corner => corner.y))

    // A box leaves out strokes, and a drum's rim is one.
    rim = if piece.item.shape is :drum(_) { 2.0 * tick } else { 0.0 }
    (left, top) = (box.x - pallet.x, box.y - pallet.y)
    edges = [left - rim, top - rim, left + box.width + rim, top + box.height + rim]
    expect edges.map(pixels => (pixels / tick - 720.0).round().to_int())
      == [xs.min(), ys.min(), xs.max(), ys.max()]
  }
}

// How far an element turns what's in it, in degrees.
fn rotation(tab: BrowserTab, target: Str) -> Int {
  if tab.count(target) == 0 { return 0 }
  transform = tab.attribute(target, "transform") else ""
  turns = transform.split_text("rotate(").list()
  turns[1..].sum(rest => rest.cut(')').0.to_int() else panic("it's in whole degrees"))
}

fn from_upright(degrees: Int) -> Int { min(degrees.floor_mod(360), (-degrees).floor_mod(360)) }

// How far the name on an item leans, with all that turns it, out to the turntable.
fn lean(tab: BrowserTab, name: Str) -> Int {
  holder = ".piece[aria-label='{name}']"
  var layers: List<Text> = [".camera > :has(.piece)", "{holder} text"]
  for depth in 0..4 {
    layers.push(":is({holder}, {holder} *):has({"> * ".repeat(depth)}> text)")
  }

  from_upright(layers.sum(layer => rotation(tab, css(layer))))
}

test "the guitar's name is upright, before the wrap and after it" {
  tab = open_order(7, order_book.all[7].foreman)
  expect lean(tab, "Guitar") == 0 and lean(tab, "Amplifier") == 90
  wrap_and_wait(tab)
  expect lean(tab, "Guitar") == 0 and lean(tab, "Amplifier") == 90
}

// A name lies along its item, whichever way round is nearer to upright.
fn least_lean(pose: Pose) -> Int {
  min(from_upright(pose.degrees()), from_upright(pose.degrees() + 180))
}

test "no kind of item has its name upside down, at any angle" {
  notch = each(0..pieces.notches)
  spots = [(-330, -330), (-450, 450), (0, 560), (500, -50), (450, -450), (400, 400)]
  poses = spots.map(((x, y)) => Pose(x, y, notch))
  tab = open_order(7, poses)
  for i, item in order_book.all[7].items {
    expect lean(tab, Str(item.name)) == least_lean(poses[i])
  }
}

test "no chalk mark has its name upside down" {
  index = each(0..order_book.all.size)
  order = order_book.all[index]
  tab = open_order(index, order.delivered)
  for i, item in order.items {
    tab.press("h")
    name = css("#stage text:not(.piece *)", text: Str(item.name))
    expect tab.count(name) == 1
    expect from_upright(rotation(tab, name)) == least_lean(order.foreman[i])
  }
}

test "a loose item's wobble doesn't tip a sideways name toward upside down" {
  var poses = copy order_book.all[11].delivered
  poses[4] = Pose(-260, -140, 6)
  tab = open_order(11, poses)
  name = css(".wobbling text", text: "Ladder")
  tab.set_reduced_motion(true)
  at_rest = tab.bounding_box(name).width
  tab.set_reduced_motion(false)
  for _ in 0..5 {
    wait(130ms)
    expect tab.bounding_box(name).width.is_near(at_rest, 0.1)
  }
}
