import ../geometry/plane { vector }
import ../rules/formation { Pose }
import ../samples { canal, upright_square }

fn banks() -> Coast { Coast.of(canal().shore) }

fn square() -> School { School { formation: :square, pose: upright_square(0) } }

fn touch(x: F64, y: F64, id: Int = 1) -> Touch { Touch { id, at: vector(x, y), pixel: 10.0 } }

test "a shaky press is a tap, and a drag that comes back isn't" {
  var grip = Grip(square(), touch(1000.0, 1000.0))
  expect grip.move(banks(), touch(1030.0, 1000.0)) is none
  expect grip.tapped_eel() == 2
  _ = grip.move(banks(), touch(1300.0, 1000.0))
  expect grip.move(banks(), touch(1000.0, 1000.0)) == square()
  expect grip.tapped_eel() is none
}

test "an eel that's held off center doesn't jump to the pointer" {
  var grip = Grip(square(), touch(1200.0, 1000.0))
  expect grip.move(banks(), touch(2200.0, 2000.0))?.corner(2) == vector(2000.0, 2000.0)
}

test "two fingers slide, turn and resize at once" {
  var grip = Grip(square(), touch(-500.0, 0.0))
  grip.add(square(), touch(500.0, 0.0, id: 2))
  _ = grip.move(banks(), touch(300.0, -1000.0))
  expect grip.move(banks(), touch(300.0, 1000.0, id: 2))?.pose
    == Pose { x: 300, y: 0, step_x: 0, step_y: 2000 }
}

test "two fingers on one spot, and a third finger, move nothing" {
  var grip = Grip(square(), touch(0.0, 0.0))
  grip.add(square(), touch(0.0, 0.0, id: 2))
  grip.add(square(), touch(900.0, 0.0, id: 3))
  expect grip.move(banks(), touch(400.0, 0.0, id: 2)) is none
  expect grip.move(banks(), touch(400.0, 0.0, id: 3)) is none and not grip.has(3)
}

test "two pointers that begin on one spot don't throw a pinned eel across the lake" {
  school = square().toggling_pin(banks(), 0)?.toggling_pin(banks(), 3) else panic("no pins")
  var grip = Grip(school, touch(0.0, 0.0))
  grip.add(school, touch(0.0, 0.0, id: 2))
  expect grip.move(banks(), touch(10.0, 0.0, id: 2)) is none
}
