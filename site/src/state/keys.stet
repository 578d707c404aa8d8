// Everything that the pointer does can be done from the keyboard too.
import widgets/shortcuts { Command }
import ../geometry/plane { heading, vector }
import ../rules/formation { Eel }
import ./drawing
import ./game

pub type Key =
  | arrow(across: F64, down: F64)
  | turn(F64)
  | grow(F64)
  | pin(Eel)
  | regroup
  | hint
  | corner
  | finish
  | cancel

// A step moves an eel by less than the width of the narrowest band. A held key repeats it.
const step_length = 60.0
const step_angle = 0.02
const step_growth = 1.02
const nib_step = 200.0

// These lists aren't constants, since the claim in app.stet would then have to prove their keys
// valid.
pub fn commands() -> List<Command<Key>> {
  [
    Command {
      id: :arrow(-1.0, 0.0),
      label: "Slide left, or walk the later pin back",
      keys: "left",
    },
    Command { id: :arrow(1.0, 0.0), label: "Slide right, or walk the later pin on", keys: "right" },
    Command { id: :arrow(0.0, -1.0), label: "Slide up, or walk the earlier pin back", keys: "up" },
    Command { id: :arrow(0.0, 1.0), label: "Slide down, or walk the earlier pin on", keys: "down" },
    Command { id: :turn(-step_angle), label: "Turn counterclockwise", keys: "a" },
    Command { id: :turn(step_angle), label: "Turn clockwise", keys: "d" },
    Command { id: :grow(step_growth), label: "Grow", keys: "w" },
    Command { id: :grow(1.0 / step_growth), label: "Shrink", keys: "s" },
    Command { id: :pin(0), label: "Pin Coral", keys: "1" },
    Command { id: :pin(1), label: "Pin Fern", keys: "2" },
    Command { id: :pin(2), label: "Pin Sky", keys: "3" },
    Command { id: :pin(3), label: "Pin Iris", keys: "4" },
    Command { id: :regroup, label: "Regroup", keys: "r" },
    Command { id: :hint, label: "Hint", keys: "h" },
    Command { id: :cancel, label: "Take back a drag", keys: "escape" },
  ]
}

pub fn drawing_commands() -> List<Command<Key>> {
  [
    Command { id: :arrow(-1.0, 0.0), label: "Move the pen left", keys: "left" },
    Command { id: :arrow(1.0, 0.0), label: "Move it right", keys: "right" },
    Command { id: :arrow(0.0, -1.0), label: "Move it up", keys: "up" },
    Command { id: :arrow(0.0, 1.0), label: "Move it down", keys: "down" },
    Command { id: :corner, label: "Make a corner", keys: "c" },
    Command { id: :finish, label: "Finish the lake", keys: "f" },
    Command { id: :cancel, label: "Stop drawing", keys: "escape" },
  ]
}

pub live current = if drawing.is_on { drawing_commands() } else { commands() }

pub fn run(key: Key, is_repeat: Bool) {
  // A held key would otherwise pin and free an eel over and over, or use up both hints.
  if is_repeat and key is not (:arrow(_, _) | :turn(_) | :grow(_)) { return }

  match key {
    :arrow(across, down) if drawing.is_on => drawing.move_nib(vector(across, down) * nib_step)
    :arrow(across, down) => game.nudge(vector(across, down) * step_length)
    :turn(angle) => game.twist(heading(angle))
    :grow(factor) => game.twist(vector(factor, 0.0))
    :pin(eel) => game.toggle_pin(eel)
    :regroup => game.regroup()
    :hint => game.ask_for_hint()
    :corner => drawing.add_corner()
    :finish => drawing.finish()
    :cancel => if drawing.is_on { drawing.end() } else { game.cancel_gesture() }
  }
}
