const tilted = Pose { x: 300, y: -200, step_x: 1000, step_y: 450 }

test "a formation has a naming for each turn that leaves it looking the same" {
  expect Formation.all.map(it => namings(it, tilted).size) == [4, 2, 2, 1, 1]
}

test "of a fit's namings, the one that the eels are nearest to is chosen" {
  formation = each(Formation.all)
  for renamed in namings(formation, tilted) {
    like = Pose { ..renamed, x: 0, step_x: renamed.step_x + 200, step_y: renamed.step_y - 200 }
    expect naming_like(formation, tilted, like) == renamed
  }
}
