import ./formation { built_in }
import ./paper { Layout }
import ../samples { dart, made, parallelogram, wedge }

const tilted = Pose { x: 300, y: -200, step_x: 1000, step_y: 450 }

test "a formation has a naming for each turn that leaves it looking the same" {
  expect built_in.map(it => namings(it, tilted).size) == [4, 2, 2, 1, 1]
}

test "of a fit's namings, the one that the eels are nearest to is chosen" {
  formation = each(built_in + [dart(), parallelogram()])
  for renamed in namings(formation, tilted) {
    like = Pose { ..renamed, x: 0, step_x: renamed.step_x + 200, step_y: renamed.step_y - 200 }
    expect naming_like(formation, tilted, like) == renamed
  }
}

test "a parallelogram has two namings, wherever its middle is, and other shapes have one" {
  expect [wedge(), dart(), parallelogram()].map(it => namings(it, tilted).size) == [1, 1, 2]

  // This one's middle is between the paper's points.
  lopsided = made([(-3, 0), (1, 0), (2, 3), (-2, 3)])
  [pose, turned] = namings(lopsided, tilted) else panic("it should have two")
  [a, b, c, d] = lopsided.corners(tilted)
  expect pose == tilted and lopsided.corners(turned) == [c, d, a, b] and turned.x != tilted.x
}

test "a shape's namings put the same sides on the same corners" (layout: Layout, pose: Pose) {
  formation = Formation.of(layout) else return
  [a, b, c, d] = formation.corners(pose)
  expect namings(formation, pose).has(pose)
  for renamed in namings(formation, pose) {
    expect [[a, b, c, d], [b, c, d, a], [c, d, a, b], [d, a, b, c]].has(formation.corners(renamed))
  }
}
