// What any test may share: places, lakes whose fits can be worked out by hand, and shapes.
import ./geometry/placement { Placement }
import ./geometry/plane { Vector, distance, vector }
import ./lakes/place { Place }
import ./lakes/voyage { Stop }
import ./rules/formation { Formation, Pose, built_in }
import ./rules/lake { Lake }
import ./rules/paper { Layout, peg }
import ./rules/shore { Shore }
import ./rules/stretch { ShorePoint }

pub fn places(points: [(Int, Int)]) -> List<Vector> {
  points.map(((x, y)) => vector(F64(x), F64(y)))
}

pub fn shore_of(points: [(Int, Int)]) -> Shore {
  Shore { points: points.map(((x, y)) => ShorePoint { x, y }) }
}

pub fn lake_of(points: [(Int, Int)], formation: Formation = :square) -> Lake {
  Lake { shore: shore_of(points), formation, reach: 15, minimum_size: 150 }
}

// A lake that's 8 m long and `height` millimeters across. An upright square of that height fits
// anywhere along it.
pub fn canal(height: Int = 2000) -> Lake {
  half = height / 2
  lake_of([(-4000, -half), (4000, -half), (4000, half), (-4000, half)])
}

pub fn upright_square(x: Int, y: Int = 0, side: Int = 2000) -> Pose {
  Pose { x, y, step_x: side / 2, step_y: 0 }
}

pub fn laid(points: [(Int, Int)]) -> Layout {
  [a, b, c, d] =
    points.map(((along, across)) => peg(along, across)) else panic("there are four eels")
  [a, b, c, d]
}

pub fn made(points: [(Int, Int)]) -> Formation {
  Formation.of(laid(points)) else panic("the paper refuses that")
}

pub fn wedge() -> Formation { made([(0, 0), (2, 0), (1, 1), (0, 1)]) }

pub fn parallelogram() -> Formation { made([(0, 0), (2, 0), (3, 1), (1, 1)]) }

pub fn dart() -> Formation { made([(-2, -2), (1, 0), (-2, 2), (0, 0)]) }

// The five formations, and the one that this layout makes, if it makes one.
pub fn five_and(layout: Layout) -> List<Formation> {
  built_in + [layout].filter_map(it => Formation.of(it))
}

// Every pose that has an eel within a centimeter of each of these corners.
pub fn poses_on(formation: Formation, points: [(Int, Int)]) -> List<Pose> {
  corners = places(points)
  [0, 1, 2, 3]
    .map(i => Placement.through(formation, (0, corners[i]), (2, corners[(i + 2) % 4])))
    .filter(it => it.corners(formation).all(eel => corners.any(at => distance(eel, at) <= 10.0)))
    .filter_map(it => it.to_pose())
}

// The nine lakes of the voyage, and one wild shore for each of three shapes.
pub fn voyage_and_shapes() -> List<Lake> {
  shapes = [wedge(), parallelogram(), dart()]
  Stop.all.map(stop => stop.lake()) + shapes.map(shape => Place.wild(6, shape).lake())
}
