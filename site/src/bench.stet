// The bench, where a player writes an order.
import json { Json }
import ./item_rules { is_allowed }
import ./items { Item }
import ./load { Load }
import ./pieces { Piece, Pose }
import ./placing
import ./refusals { Refusal }

// The bench as it's kept between visits.
pub data Bench { title: Text = "", items: List<Item> = [], poses: List<Pose> = [] }
pub Bench is Json

// A bench that was saved with a rule broken is empty.
pub fn Bench.load(self) -> Load {
  claim is_allowed(result.items())
  claim if is_allowed(@items) and Load.of(@items, @poses) is some(kept) { result == kept }

  item_rules.check(@items) catch _ { return Load.empty() }
  Load.of(@items, @poses) else Load.empty()
}

pub fn add(load: Load, item: Item) -> Load {
  claim if succeeds {
    result.items() == load.items() + [item]
      and is_allowed(result.items())
      and every i, piece in load.pieces { result.pieces[i] == piece }
  }

  item_rules.check(load.items() + [item])
  set_down(load, load.pieces.size, item, Pose(0, 0, 0))
}

pub fn change(load: Load, index: Int, item: Item) -> Load {
  require 0 <= index < load.pieces.size
  claim if succeeds {
    result.pieces.size == load.pieces.size
      and result.pieces[index].item == item
      and is_allowed(result.items())
      and every i, piece in load.pieces { i == index or result.pieces[i] == piece }
  }

  // It stays put if it fits. A drum can't be turned, so one that was a crate is stood upright.
  spec was = load.pieces[index].pose
  spec kept = Pose { at: was.at, notch: if item.shape is :drum(_) { 0 } else { was.notch } }
  claim if succeeds and load.has_room(Piece(item, kept), index) {
    result.pieces[index].pose == kept
  }

  var packing_list = load.items(), pose = load.pieces[index].pose
  packing_list[index] = item
  item_rules.check(packing_list)
  if item.shape is :drum(_) { pose.notch = 0 }
  set_down(load, index, item, pose)
}

fn set_down(load: Load, index: Int, item: Item, wanted: Pose) -> Load {
  piece = placing.find_room(load, index, item, wanted) else fail Refusal.no_room
  load.with_piece(piece, index)
}
