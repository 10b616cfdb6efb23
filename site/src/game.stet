// The order that's being worked on, and what the player can do to its load.
import ./geometry { Point }
import ./grips { Grip, Hold }
import ./order_book

pub var order_index = 0
pub var load = order_book.all[0].as_delivered()
pub var selected: Int? = none
pub var grip: Grip? = none

pub live order = order_book.all[@order_index]
pub live report = @order.inspect(@load)

// The selected piece, unless it's a drum, which is the same whichever way it faces.
pub live turnable = match @selected {
  some(index) if @load.pieces[index].item.shape is not :drum(_) => some(index)
  else => none
}

pub fn select(index: Int?) {
  if @grip is none { @selected = index }
}

// There's one hand on the load at a time, so a second finger is ignored.
pub fn take_hold(pointer_id: Int, index: Int, hold: Hold) {
  if @grip is not none { return }
  @selected = index
  @grip = Grip { pointer_id, index, hold, before: @load }
}

pub fn is_held_by(pointer_id: Int) -> Bool { @grip?.pointer_id == pointer_id }

pub fn follow(pointer: Point) {
  if @grip is some(grip) { @load.move(grip.index, grip.pose_for(@load, pointer)) }
}

pub fn let_go() { @grip = none }

// Ends a gesture as if it had never begun.
pub fn put_back() {
  if @grip.take() is some(grip) { @load = grip.before }
}
