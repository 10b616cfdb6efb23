// How the forklift leaves a player's order: jumbled, and spread until the film doesn't reach.
import random { Rng }
import ./film
import ./inspection
import ./items { Item }
import ./load { Load }
import ./pieces { Piece, Pose, notches, pallet_reach }
import ./placing

// A crowded load can jam once it's jumbled, so the last attempts start from the author's layout.
const jumbled_attempts = 4
const plain_attempts = 2

// In a jumble, each item tries this many places. In a spread, this many moves are tried in all.
const hops = 40
const shoves = 1500

// `roll` is in tenths of an inch. It's none if no layout is found that's short of film.
pub fn scatter(load: Load, roll: Int) -> Load? {
  if roll >= inspection.ample_roll { return none }
  var dice = random.new(roll)
  for attempt in 0..jumbled_attempts + plain_attempts {
    var scattered = copy load
    if attempt < jumbled_attempts { jumble(edit scattered, edit dice) }
    if spread(edit scattered, roll, edit dice) { return scattered }
  }

  none
}

fn jumble(edit load: Load, edit dice: Rng) {
  for _ in 0..hops {
    for index in 0..load.pieces.size {
      load.move(index, anywhere(load.pieces[index].item, edit dice))
    }
  }
}

// Keeps each random move that doesn't shorten the film. Returns true once it's longer than the
// roll.
fn spread(edit load: Load, roll: Int, edit dice: Rng) -> Bool {
  var longest = girth(load)
  for _ in 0..shoves {
    if longest > roll { break }
    index = dice.below(load.pieces.size)
    was = copy load.pieces[index]
    pose = shove(was, edit dice)
    if pose == was.pose or not load.can_move(index, pose) { continue }
    load.move(index, pose)
    length = girth(load)
    if length >= longest { longest = length } else { load.move(index, was.pose) }
  }

  longest > roll
}

fn girth(load: Load) -> Int { film.length(film.around(load.corners())) }

// A move into one of the pallet's corners, to anywhere at all, or a short way from where it stands.
fn shove(piece: Piece, edit dice: Rng) -> Pose {
  far = anywhere(piece.item, edit dice)
  wanted = match dice.below(4) {
    0 => {
      notch = if dice.chance(0.5) { far.notch / 6 * 6 } else { far.notch }
      Pose(far.at.x.sign() * pallet_reach, far.at.y.sign() * pallet_reach, notch)
    }
    1 => far
    else => {
      (at, reach) = (piece.pose.at, dice.between(1, 120))
      Pose(at.x + dice.between(-reach, reach), at.y + dice.between(-reach, reach), piece.pose.notch)
    }
  }

  onto_pallet(piece.item, wanted)
}

fn anywhere(item: Item, edit dice: Rng) -> Pose {
  (x, y) = (dice.between(-pallet_reach, pallet_reach), dice.between(-pallet_reach, pallet_reach))
  onto_pallet(item, Pose(x, y, if item.shape is :drum(_) { 0 } else { dice.below(notches) }))
}

// An item that would overhang is slid in until it's flush with the pallet's edge.
fn onto_pallet(item: Item, pose: Pose) -> Pose {
  piece = Piece(item, Pose(0, 0, pose.notch))
  (left, right) = placing.extent(piece, point => point.x)
  (top, bottom) = placing.extent(piece, point => point.y)
  x = pose.at.x.clamp(-pallet_reach - left, pallet_reach - right)
  y = pose.at.y.clamp(-pallet_reach - top, pallet_reach - bottom)
  Pose(x, y, pose.notch)
}
