import ../geometry/plane { vector }
import ../rules/formation { pegs }
import ../samples { laid }

fn square() -> Draft { Draft(pegs(:square)) }

test "a dragged eel goes to the nearest point, and stays on the paper" {
  var draft = square()
  draft.press(1, vector(1.3, 0.8))
  draft.move(1, vector(1.6, -0.4))
  expect draft.layout == laid([(-1, -1), (1, -1), (2, 0), (-1, 1)])
  draft.move(1, vector(9.0, -9.0))
  draft.lift(1)
  draft.move(1, vector(0.0, 0.0))
  expect draft.layout == laid([(-1, -1), (1, -1), (3, -3), (-1, 1)])
}

test "a tap on an eel chooses it, and a tap on an empty point brings it there" {
  var draft = square()
  for at in [vector(-1.0, 1.0), vector(-3.0, 2.0)] {
    draft.press(1, at)
    draft.lift(1)
  }

  expect draft.layout == laid([(-1, -1), (1, -1), (1, 1), (-3, 2)])
}

test "of two eels on one point, the one that was put there last comes away" {
  var draft = square()
  for (from, to) in [
    (vector(1.0, 1.0), vector(-1.0, -1.0)), (vector(-1.0, -1.0), vector(2.0, 2.0)),
  ] {
    draft.press(1, from)
    draft.move(1, to)
    draft.lift(1)
  }

  expect draft.layout == laid([(-1, -1), (1, -1), (2, 2), (-1, 1)])
}

test "a second finger has no part in a drag" {
  var draft = square()
  draft.press(1, vector(1.0, 1.0))
  draft.press(2, vector(-1.0, 1.0))
  draft.move(2, vector(0.0, 0.0))
  draft.lift(2)
  draft.choose(1)
  draft.move(1, vector(2.0, 2.0))
  expect draft.layout == laid([(-1, -1), (1, -1), (2, 2), (-1, 1)])
}

test "the arrows move the chosen eel over the others, and stop at the paper's edge" {
  var draft = square()
  draft.choose(3)
  for _ in 0..9 { draft.nudge(1, 0) }
  draft.nudge(0, -1)
  expect draft.layout == laid([(-1, -1), (1, -1), (1, 1), (3, 0)])
}
