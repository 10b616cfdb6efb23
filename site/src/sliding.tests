import ./items { Item, Shape }
import ./order_book
import ./pieces { Notch }

type Spot = Int where -720 <= it <= 720
type Index = Int where 0 <= it < 9

fn load_of(things: [(Shape, Pose)]) -> Load {
  list = things.map(((shape, _)) => Item { name: "Thing", shape })
  Load.of(list, things.map(((_, pose)) => pose)) else panic("they fit")
}

// The plank's top side is at y = -40, and the drum above it has a radius of 100.
fn drum_and_plank() -> Load {
  load_of([(:drum(10), Pose(0, -400, 0)), (:plank(60, 4), Pose(0, 0, 0))])
}

test "a drum stops just touching a plank" {
  expect drag(drum_and_plank(), 0, Point(0, -50)).at == Point(0, -140)
}

test "a drum that's pushed at a slant slides along the plank" {
  expect drag(drum_and_plank(), 0, Point(333, -50)).at == Point(333, -140)
}

test "a drag lifts a drum over a plank, and a push doesn't" {
  expect drag(drum_and_plank(), 0, Point(0, 300)).at == Point(0, 300)
  expect drag(drum_and_plank(), 0, Point(0, 100)).at == Point(0, 140)
  expect push(drum_and_plank(), 0, Point(0, 300)).at == Point(0, -140)
}

test "a push doesn't take the thinnest item through another" {
  load = load_of([(:plank(24, 4), Pose(0, -80, 0)), (:plank(70, 4), Pose(0, 0, 0))])
  expect push(load, 0, Point(0, 600)).at == Point(0, -80)
}

test "a drum stops in the pallet's corner" {
  expect drag(drum_and_plank(), 0, Point(720, -720)).at == Point(620, -620)
}

test "a plank backs away from its neighbor to turn" {
  load = load_of([(:plank(20, 4), Pose(0, -80, 0)), (:plank(60, 4), Pose(0, 0, 0))])
  expect turn(load, 0, Pose(0, -80, 0), 6) == Pose(0, -240, 6)
}

test "a plank with no room to turn is refused" {
  load = load_of([(:plank(60, 4), Pose(0, -80, 0)), (:plank(70, 4), Pose(0, 0, 0))])
  expect turn(load, 0, Pose(0, -80, 0), 6) is none
}

// Lying against the long plank, each of the others has to back away by just this much to turn.
test "a turn may use all the room that it's allowed, and no more" {
  (length, notches, shift) = each(
    (39, 1, some(100)),
    (40, 1, none),
    (39, -1, some(100)),
    (40, 23, none),
    (41, 2, some(200)),
    (42, 2, none),
    (44, 3, some(299)),
    (45, 3, none),
    (36, 6, some(320)),
    (37, 6, none),
  )

  from = Pose(0, 400, 0)
  load = load_of([(:plank(length, 4), from), (:plank(72, 4), Pose(0, 480, 0))])
  backed_away = shift.map(ticks => Pose(0, 400 - ticks, 0).turned(notches))
  expect turn(load, 0, from, notches) == backed_away
}

test "the foreman's offcut finds the narrow gap that it can turn in" {
  order = order_book.all[6]
  expect turn(order.foreman_load(), 2, order.foreman[2], -2)?.notch == 22
}

test "every proposal fits, and a drag never loses ground" (
  index: Index,
  x: Spot,
  y: Spot,
  notch: Notch,
) {
  load = order_book.all[11].foreman_load()
  (from, target) = (load.pieces[index].pose, Point(x, y))
  dragged = drag(load, index, target)
  expect load.can_move(index, dragged) and dragged.notch == from.notch
  expect dragged.at.squared_distance(target) <= from.at.squared_distance(target)
  expect load.can_move(index, turn(load, index, from, notch) else from)
}
