// What the keys and the toolbar can do. One list feeds the keys and the help, so they agree.
import widgets/shortcuts { Command }
import ./game
import ./geometry { Point, ticks_per_inch }

pub type Action =
  | slide(Point)
  | nudge(Point)
  | turn(Int)
  | undo
  | redo
  | release
  | start_over
  | hint
  | rub_out

const stride = ticks_per_inch

pub const all: List<Command<Action>> = [
  Command { id: :slide(Point(-stride, 0)), label: "Slide left", keys: "left" },
  Command { id: :slide(Point(stride, 0)), label: "Slide right", keys: "right" },
  Command { id: :slide(Point(0, -stride)), label: "Slide up", keys: "up" },
  Command { id: :slide(Point(0, stride)), label: "Slide down", keys: "down" },
  Command { id: :nudge(Point(-1, 0)), label: "Nudge left", keys: "shift+left" },
  Command { id: :nudge(Point(1, 0)), label: "Nudge right", keys: "shift+right" },
  Command { id: :nudge(Point(0, -1)), label: "Nudge up", keys: "shift+up" },
  Command { id: :nudge(Point(0, 1)), label: "Nudge down", keys: "shift+down" },
  Command { id: :turn(-1), label: "Turn left", keys: "q" },
  Command { id: :turn(1), label: "Turn right", keys: "e" },
  Command { id: :turn(6), label: "Quarter turn", keys: "r" },
  Command { id: :release, label: "Cancel a drag, or deselect", keys: "escape" },
  Command { id: :undo, label: "Undo", keys: "mod+z" },
  Command { id: :redo, label: "Redo", keys: "mod+shift+z" },
  Command { id: :hint, label: "Hint", keys: "h" },
]

// A key that has nothing to do is left to the browser, so that the arrows can still scroll.
pub live available = all.filter(command => can_run(command.id))

pub fn can_run(chosen: Action) -> Bool {
  if game.phase != :packing { return false }
  match chosen {
    :slide(_) | :nudge(_) => game.selected is not none
    :turn(_) => game.turnable is not none
    :undo => game.history.can_undo()
    :redo => game.history.can_redo()
    :release => game.selected is not none
    :start_over => game.order is some(order) and game.load.poses() != order.delivered
    :hint => game.can_hint
    :rub_out => game.hint_count > 0
  }
}

pub fn run(chosen: Action) {
  game.forget_refused_turn()
  match chosen {
    :slide(step) => game.slide(step)
    :nudge(step) => game.nudge(step)
    :turn(notches) => game.turn(notches)
    :undo => game.step_back()
    :redo => game.step_forward()
    :release => if game.grip is none { game.select(none) } else { game.put_back() }
    :start_over => game.start_over()
    :hint => game.show_hint()
    :rub_out => game.rub_out_hints()
  }
}
