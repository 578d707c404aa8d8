import ../samples { dart, laid, made, wedge }

const upright = Pose { x: 0, y: 0, step_x: 100, step_y: 0 }

test "a tilted square has its corners where a ruler puts them" {
  corners = Formation.square.corners(Pose { x: 1000, y: 2000, step_x: 400, step_y: 300 })
  expect corners.map(it => (it.x, it.y)) == [(900, 1300), (1700, 1900), (1100, 2700), (300, 2100)]
}

// The squares of the four sides, and then of the two diagonals, in steps.
fn measurements(formation: Formation) -> List<Int> {
  corners = formation.corners(upright)
  pairs = [(0, 1), (1, 2), (2, 3), (3, 0), (0, 2), (1, 3)]
  pairs.map(((a, b)) => corners[a].distance_squared(corners[b]) / 10_000)
}

test "each formation is the shape that its name says" {
  expect measurements(:square) == [4, 4, 4, 4, 8, 8]
  expect measurements(:rectangle) == [16, 4, 16, 4, 20, 20]
  expect measurements(:diamond) == [13, 13, 13, 13, 36, 16]
  expect measurements(:trapezoid) == [4, 5, 16, 5, 13, 13]
  expect measurements(:kite) == [5, 20, 20, 5, 25, 16]
}

test "a formation's size is its shortest side" {
  expect built_in.map(it => it.size_squared(upright) / 10_000) == [4, 4, 13, 4, 5]
}

test "an outline that's one of the five is that one" {
  expect made([(0, 0), (2, 1), (1, 3), (-1, 2)]) == :square
  expect made([(0, 0), (0, 1), (2, 1), (2, 0)]) == :rectangle
  expect made([(0, 2), (2, 1), (0, -3), (-2, 1)]) == :kite
  expect made([(0, 0), (3, 0), (3, 1), (0, 1)]) is :own(_)
  for formation in built_in { expect Formation.of(pegs(formation)) == formation }
}

test "a layout that the paper refuses makes no formation" {
  expect Formation.of(laid([(0, 0), (2, 2), (2, 0), (0, 2)])) is none
}

test "a shape keeps its proportions, and is measured by its sides and not its diagonals" {
  expect measurements(wedge()) == [9, 36, 18, 9, 45, 18]
  expect measurements(dart()) == [16, 16, 26, 26, 32, 2]
  expect dart().size_squared(upright) == 16 * 10_000
}

test "the formations' names" {
  expect (built_in + [dart()]).map(it => "{it.title()} {it.plural()}") == [
    "Square squares", "Rectangle rectangles", "Diamond diamonds", "Trapezoid trapezoids",
    "Kite kites", "Shape shapes",
  ]
}
