// The eels on the paper, while a player lays out a formation.
import ../geometry/plane { Vector }
import ../rules/formation { Eel }
import ../rules/paper { Layout, Peg, Steps, peg }

pub type Draft {
  pub readonly layout: Layout,
  // The eel that a drag, a tap on an empty point or an arrow key moves.
  pub readonly chosen: Eel = 0,
  // The pointer that's dragging. Any other, such as a palm, is ignored.
  pointer: Int? = none,
}

pub fn Draft.new(layout: Layout) -> Draft { Draft { layout } }

// Picks up the eel that's at the nearest point, or else brings the chosen one there. A place is
// given in steps from the paper's middle.
pub fn Draft.press(edit self, id: Int, at: Vector) {
  if @pointer is some(held) and held != id { return }
  @pointer = id
  point = nearest_point(at)
  if @layout[@chosen] != point and @layout.find(point) is some(eel) { @chosen = eel }
  @layout[@chosen] = point
}

pub fn Draft.move(edit self, id: Int, at: Vector) {
  if @pointer == id { @layout[@chosen] = nearest_point(at) }
}

pub fn Draft.lift(edit self, id: Int) {
  if @pointer == id { @pointer = none }
}

pub fn Draft.choose(edit self, eel: Eel) {
  if @pointer is none { @chosen = eel }
}

// Moves the chosen eel by a step, unless that's off the paper or it's being dragged.
pub fn Draft.nudge(edit self, right: Int, down: Int) {
  if @pointer is not none { return }
  along = Steps.of(@layout[@chosen].along + right) else return
  across = Steps.of(@layout[@chosen].across + down) else return
  @layout[@chosen] = peg(along, across)
}

fn nearest_point(at: Vector) -> Peg {
  peg(at.x.round().to_int_clamped(-3, 3), at.y.round().to_int_clamped(-3, 3))
}
