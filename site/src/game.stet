// The order that's being played or written, and what the player can do to its load.
import extra/undo { History }
import ./geometry { Point }
import ./grips { Grip, Hold }
import ./inspection
import ./ledger
import ./load { Load }
import ./order_book
import ./orders { Order }
import ./pieces { Pose }
import ./saves
import ./sliding
import ./winding

const spin_milliseconds = 3400.0

pub type Phase = packing | spinning(degrees: F64) | wrapped

// This is none at the bench.
pub var order = saves.last_order
pub var load = saves.draft(saves.last_order)
pub var phase = Phase.packing
pub var selected: Int? = none
pub var grip: Grip? = none
pub var hint_count = 0

// Undo goes all the way back, so no step is ever forgotten.
pub var history = History<Load>.new(max_steps: Size.largest())

// Whether the player's last action was a turn that had no room. The count tells one such turn from
// the next, so that each is announced.
pub var is_turn_refused = false
pub var refused_turn_count = 0

pub live roll = @order?.roll() else inspection.ample_roll
pub live report = inspection.inspect(@load, @roll)
live foreman: List<Pose> = @order?.foreman else []
live chalk_marks = @foreman[..@hint_count]
pub live can_hint = @hint_count < @foreman.size
pub live can_wrap = @phase == :packing and @report.has_passed()

// Only a load that has passed is ever spun or shipped, and nobody has a hand on it then.
tested claim if @phase != :packing {
  @order?.inspect(@load).has_passed() == true and @grip is none and @selected is none
}

// No change of order, undo or saved game leaves the wrong items on the pallet.
tested claim if @order is some(order) { @load.items() == order.items }

// Apart from a drag that's under way, the pallet shows just what's saved. So a reload loses
// nothing, and a move never saves over work that the player can't see.
tested claim (@grip?.before else @load) == saves.draft(@order)

// A deleted order is never left in play.
tested claim if @order is some(order) { ledger.find(order.id) == order }

// A refused turn always has an item to be shown beside.
tested claim if @is_turn_refused { @selected is not none }

// The selected piece, unless it's a drum, which is the same whichever way it faces.
pub live turnable = match @selected {
  some(index) if @load.pieces[index].item.shape is not :drum(_) => some(index)
  else => none
}

pub fn open(take chosen: Order?) {
  let_go()
  show(chosen)
  saves.keep_open(@order)
}

pub fn open_bench() {
  if @order is not none { open(none) }
}

fn show(take chosen: Order?) {
  @order = chosen
  @grip = none
  @load = saves.draft(@order)
  @phase = :packing
  select(none)
  @hint_count = 0
  @history.clear()
}

// Takes up the order as it's now kept, and the layout that another tab has saved. Undo would erase
// that layout, so it's forgotten.
pub fn catch_up() {
  // A deleted order is left without saving, which could bring back what's being deleted with it.
  if @order is some(order) {
    @order = ledger.find(order.id) else return show(order_book.all[0])
  }

  newest = saves.draft(@order)
  if newest == (@grip?.before else @load) { return }
  swap_in(newest)
  @grip = none
  @phase = :packing
  forget_refused_turn()
  @history.clear()
}

pub fn select(index: Int?) {
  if @grip is not none or @phase != :packing or index == @selected { return }
  @selected = index
  forget_refused_turn()
}

// There's one hand on the load at a time, so a second finger is ignored.
pub fn take_hold(pointer_id: Int, index: Int, hold: Hold) {
  if @grip is not none or @phase != :packing { return }
  @selected = index
  @grip = Grip { pointer_id, index, hold, before: @load }
}

pub fn is_held_by(pointer_id: Int) -> Bool { @grip?.pointer_id == pointer_id }

pub fn follow(pointer: Point) {
  hand = @grip else return
  match hand.pose_for(@load, pointer, @chalk_marks) {
    some(pose) => move(hand.index, pose)
    none => refuse_turn()
  }
}

pub fn let_go() {
  if @grip.take() is some(grip) { finish_step(grip.before) }
}

// A button that's released in another window may never be reported.
task let_go_on_leaving {
  loop {
    await Window.wait_for(["blur", "visibilitychange"])
    let_go()
  }
}

// Ends a gesture as if it had never begun.
pub fn put_back() {
  if @grip.take() is some(grip) { @load = grip.before }
}

pub fn slide(step: Point) {
  index = @selected else return
  move(index, grips.stride(@load, index, step, @chalk_marks))
}

// A nudge is for fine work, so it never snaps to the chalk.
pub fn nudge(step: Point) {
  index = @selected else return
  move(index, sliding.push(@load, index, @load.pieces[index].pose.at.plus(step)))
}

pub fn turn(notches: Int) {
  index = @turnable else return
  match sliding.turn(@load, index, @load.pieces[index].pose, notches) {
    some(pose) => move(index, pose)
    none => refuse_turn()
  }
}

fn refuse_turn() {
  if not @is_turn_refused { @refused_turn_count += 1 }
  @is_turn_refused = true
}

pub fn forget_refused_turn() { @is_turn_refused = false }

// A move that's made during a drag is part of that drag's step.
fn move(index: Int, pose: Pose) {
  before = copy @load
  @load.move(index, pose)
  forget_refused_turn()
  if @grip is none { finish_step(before) }
}

pub fn start_over() {
  if @order is some(order) { set_out(order.as_delivered()) }
}

pub fn restore_best() {
  if @order is some(order) and ledger.progress.best_load(order) is some(best) { set_out(best) }
}

// Changes the bench's items, as one step.
pub fn rework(layout: Load) {
  if @order is not none { panic("only the bench's items can change") }
  set_out(layout)
}

fn set_out(layout: Load) {
  let_go()
  @phase = :packing
  forget_refused_turn()
  before = copy @load
  swap_in(layout)
  finish_step(before)
}

// At the bench, items come and go, so the selection follows its item by name.
fn swap_in(layout: Load) {
  name = @selected.map(index => @load.pieces[index].item.name)
  @selected = layout.pieces.find_where(piece => piece.item.name == name)
  @load = layout
}

pub fn step_back() {
  let_go()
  var layout = copy @load
  @history.undo(edit layout)
  swap_in(layout)
  saves.keep_draft(@order, @load)
}

pub fn step_forward() {
  let_go()
  var layout = copy @load
  @history.redo(edit layout)
  swap_in(layout)
  saves.keep_draft(@order, @load)
}

fn finish_step(before: Load) {
  if before == @load { return }
  @history.record(before)
  saves.keep_draft(@order, @load)
}

pub fn show_hint() { @hint_count = min(@hint_count + 1, @foreman.size) }
pub fn rub_out_hints() { @hint_count = 0 }

pub fn wrap() {
  let_go()
  played = @order else return
  if not @can_wrap { return }
  saves.keep_wrap(played, @load)
  select(none)
  is_calm = Window.matches_media("(prefers-reduced-motion: reduce)")
  @phase = if is_calm { :wrapped } else { :spinning(0.0) }

  // On a phone, the button may be a scroll away from the pallet.
  Window.scroll_into_view("stage")
}

pub fn repack() { @phase = :packing }

task spin {
  run while @phase is :spinning(_)

  start = await Window.next_frame()
  loop {
    time = (await Window.next_frame() - start) / spin_milliseconds
    @phase = if time < 1.0 { :spinning(winding.degrees_at(time)) } else { :wrapped }
  }
}
