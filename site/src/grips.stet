// How the pointer's position, or an arrow key, becomes a pose for a piece.
import ./compass
import ./geometry { Point }
import ./load { Load }
import ./pieces { Piece, Pose, notches, pallet_reach }
import ./sliding

// The knob stands this many ticks beyond the piece's furthest corner.
const knob_clearance = 55

// The foreman's layouts fit too tightly to copy by eye, so a piece snaps to a mark that's this
// near.
const chalk_pull = 24

pub type Hold = body(offset: Point) | knob(arm: Int, taken_at: Point)

// `before` is the load as it was when the hand came down.
pub data Grip { pointer_id: Int, index: Int, hold: Hold, before: Load }

// This is none if the knob asks for a turn that there's no room for.
pub fn Grip.pose_for(self, load: Load, pointer: Point, chalk_marks: [Pose]) -> Pose? {
  // However the knob has been moved since it was taken, its shifts don't add up.
  claim if @hold is :knob(_, _) and result is some(pose) {
    sliding.stays_close(@before.pieces[@index].pose, pose)
  }

  match @hold {
    :body(offset) => {
      target = snapped(onto_pallet(pointer.plus(offset)), chalk_marks.get(@index)?.at)
      sliding.drag(load, @index, target)
    }
    :knob(_, taken_at) => {
      // Always turning about the first spot brings a piece back after it's been shoved aside.
      from = @before.pieces[@index].pose
      swept = pointer.minus(from.at).degrees() - taken_at.minus(from.at).degrees()
      sliding.turn(load, @index, from, (swept * F64(notches) / 360.0).round().to_int_clamped())
    }
  }
}

// Where an arrow key takes a piece. Only a step toward a mark snaps, so that a piece can leave one.
pub fn stride(load: Load, index: Int, step: Point, chalk_marks: [Pose]) -> Pose {
  from = load.pieces[index].pose
  target = from.at.plus(step)
  pose = Pose { ..from, at: snapped(target, chalk_marks.get(index)?.at) }
  shift = pose.at.minus(from.at)
  is_forward = shift.x * step.x + shift.y * step.y > 0
  if is_forward and load.can_move(index, pose) { pose } else { sliding.push(load, index, target) }
}

// How far along a piece its knob is. That's at the other end if it would be off the pallet.
pub fn knob_arm(piece: Piece) -> Int {
  arm = piece.item.shape.radius() + knob_clearance
  knob = piece.pose.at.plus(compass.toward(piece.pose.bearing(), arm))
  if knob == onto_pallet(knob) { arm } else { -arm }
}

fn snapped(target: Point, mark: Point?) -> Point {
  spot = mark else return target
  if spot.squared_distance(target) <= chalk_pull.pow(2) { spot } else { target }
}

fn onto_pallet(point: Point) -> Point {
  Point(point.x.clamp(-pallet_reach, pallet_reach), point.y.clamp(-pallet_reach, pallet_reach))
}
