// The shapes that the four eels can hold, and where one lies on the seabed.
import json { Json }
import ./complex { Complex }
import ./outline { is_usual, usual_layout }
import ./paper { Layout, Peg, fault_in, peg }
import ./point { Point }
import ./sameness { Order, is_same_outline, is_same_triangle, is_similar, reordered, way }

pub type Formation = square | rectangle | diamond | trapezoid | kite | own(Shape)

pub const built_in: List<Formation> = [:square, :rectangle, :diamond, :trapezoid, :kite]

// An outline that a player has made. It's laid out in the usual way, and is none of the five.
pub type Shape { layout: Layout }
  claim fault_in(@layout) is none
  claim is_new(@layout)

spec fn is_new(layout: Layout) -> Bool {
  opaque

  is_usual(layout) and every known in built_in { not is_same_outline(layout, pegs(known)) }
}

// The formation that has this outline. It's none just if the paper refuses the layout.
pub fn Formation.of(layout: Layout) -> Formation? {
  claim (result is none) == (fault_in(layout) is not none)
  claim if result is some(formation) { is_same_outline(layout, pegs(formation)) }

  if fault_in(layout) is not none { return none }
  if built_in.first_where(it => is_same_outline(layout, pegs(it))) is some(known) { return known }
  usual = usual_layout(layout)
  prove every known in built_in {
    if is_same_outline(usual, pegs(known)) { is_same_outline(layout, pegs(known)) }
  } by {
    sameness.sameness_carries_over(layout, usual, pegs(known))
  }

  :own(Shape { layout: usual })
}

pub table Formation.name(self) -> Str {
  :square    => "square"
  :rectangle => "rectangle"
  :diamond   => "diamond"
  :trapezoid => "trapezoid"
  :kite      => "kite"
  :own(_)    => "shape"
}

pub fn Formation.title(self) -> Text { @name()[..1].upper_ascii() + @name()[1..] }

pub fn Formation.plural(self) -> Text { "{@name()}s" }

// Eight digits from 0 to 6, which give the column and the row of each eel on the paper.
pub fn Formation.code(self) -> Text {
  claim result.size == 8 and every eel in 0..4 {
    Peg.from_digits(result[2 * eel], result[2 * eel + 1]) == pegs(self)[eel]
  }

  [a, b, c, d] = pegs(self)
  "{a.code()}{b.code()}{c.code()}{d.code()}"
}

// A code comes from outside, so it's held to the same checks as the paper.
pub fn Formation.from_code(code: Str) -> Formation? {
  [a, b, c, d, e, f, g, h] = code.bytes else return none
  Formation.of([
    try Peg.from_digits(a, b), try Peg.from_digits(c, d),
    try Peg.from_digits(e, f), try Peg.from_digits(g, h),
  ])
}

// An eel's number, which is also the number of its corner. They go clockwise.
pub type Eel = Int where 0 <= it < 4

pub table pegs(formation: Formation) -> Layout {
  :square     => [peg(-1, -1), peg(1, -1), peg(1, 1), peg(-1, 1)]
  :rectangle  => [peg(-2, -1), peg(2, -1), peg(2, 1), peg(-2, 1)]
  :diamond    => [peg(-3, 0), peg(0, -2), peg(3, 0), peg(0, 2)]
  :trapezoid  => [peg(-1, -1), peg(1, -1), peg(2, 1), peg(-2, 1)]
  :kite       => [peg(-2, 0), peg(-1, -2), peg(3, 0), peg(-1, 2)]
  :own(shape) => shape.layout
}

pub type Offset = Int where -20_000 <= it <= 20_000
pub type Stride = Int where -5_000 <= it <= 5_000

// Lays that paper on the seabed, with its middle at (x, y) and one step along it being
// (step_x, step_y). Sliding, turning and resizing only change these four numbers, so a formation
// can't be bent out of shape.
pub data Pose { x: Offset, y: Offset, step_x: Stride, step_y: Stride }
pub Pose is Json

fn Pose.place(self, corner: Peg) -> Point {
  Point {
    x: @x + corner.along * @step_x - corner.across * @step_y,
    y: @y + corner.along * @step_y + corner.across * @step_x,
  }
}

pub fn Formation.corners(self, pose: Pose) -> [Point; 4] {
  [a, b, c, d] = pegs(self)
  [pose.place(a), pose.place(b), pose.place(c), pose.place(d)]
}

// The pose that puts the first two eels at these points, if there's one.
pub fn Formation.pose_through(self, first: Point, second: Point) -> Pose? {
  [a, b, _, _] = pegs(self)
  step = try Complex { x: second.x - first.x, y: second.y - first.y }.over(way(a, b))
  reach = Complex { x: a.along, y: a.across }.times(step)
  Pose {
    x: try Offset.of(first.x - reach.x),
    y: try Offset.of(first.y - reach.y),
    step_x: try Stride.of(step.x),
    step_y: try Stride.of(step.y),
  }
}

pub proof fn two_corners_decide_a_pose(formation: Formation, pose: Pose) {
  spec corners = formation.corners(pose)
  claim formation.pose_through(corners[0], corners[1]) == pose

  [a, b, _, _] = pegs(formation)
  step = Complex { x: pose.step_x, y: pose.step_y }
  complex.dividing_undoes_multiplying(step, way(a, b))
}

// The square of the length of the shortest side, which is how a formation's size is measured.
pub fn Formation.size_squared(self, pose: Pose) -> Int {
  [a, b, c, d] = @corners(pose)
  min(
    min(a.distance_squared(b), b.distance_squared(c)),
    min(c.distance_squared(d), d.distance_squared(a)),
  )
}

// Four equal sides, and two diagonals that are each √2 times as long, make a square.
pub proof fn squares_are_perfect(pose: Pose) {
  spec corners = Formation.square.corners(pose)
  spec side = corners[0].distance_squared(corners[1])
  claim corners[1].distance_squared(corners[2]) == side
  claim corners[2].distance_squared(corners[3]) == side
  claim corners[3].distance_squared(corners[0]) == side
  claim corners[0].distance_squared(corners[2]) == 2 * side
  claim corners[1].distance_squared(corners[3]) == 2 * side
}

// The other formations are the shapes that their names say, and none of them is a square.
pub proof fn formations_are_as_named(formation: Formation, pose: Pose) {
  spec corners = formation.corners(pose)
  spec ab = corners[0].distance_squared(corners[1])
  spec bc = corners[1].distance_squared(corners[2])
  spec cd = corners[2].distance_squared(corners[3])
  spec da = corners[3].distance_squared(corners[0])
  spec ac = corners[0].distance_squared(corners[2])
  spec bd = corners[1].distance_squared(corners[3])
  claim if formation == :rectangle {
    ab == cd and bc == da and ac == bd == ab + bc and ab == 4 * bc
  }

  claim if formation == :diamond { ab == bc == cd == da and 4 * ac == 9 * bd }
  claim if formation == :kite { ab == da and bc == cd == 4 * ab }

  // One side runs the same way as the opposite one, and is twice as long.
  claim if formation == :trapezoid {
    corners[2].x - corners[3].x == 2 * (corners[1].x - corners[0].x)
      and corners[2].y - corners[3].y == 2 * (corners[1].y - corners[0].y)
      and bc == da
  }
}

// Every distance between two eels is the distance between their pegs, at one scale.
pub proof fn formations_keep_their_shape(formation: Formation, pose: Pose, one: Eel, other: Eel) {
  spec corners = formation.corners(pose)
  spec along = pegs(formation)[one].along - pegs(formation)[other].along
  spec across = pegs(formation)[one].across - pegs(formation)[other].across
  spec scale = pose.step_x * pose.step_x + pose.step_y * pose.step_y
  claim corners[one].distance_squared(corners[other]) == (along * along + across * across) * scale

  prove corners[one] == pose.place(pegs(formation)[one])
  prove corners[other] == pose.place(pegs(formation)[other])
}

// However two outlines were laid on the paper, they make one formation just if they're the same.
pub proof fn one_outline_is_one_formation(
  one: Layout,
  other: Layout,
  first: Formation,
  second: Formation,
) {
  require Formation.of(one) == first and Formation.of(other) == second
  claim (first == second) == is_same_outline(one, other)

  the_paper_allows(first)
  sameness.sameness_goes_both_ways(one, pegs(first))
  sameness.sameness_goes_both_ways(other, pegs(second))
  if first == second {
    sameness.sameness_carries_over(one, pegs(first), other)
  } else if is_same_outline(one, other) {
    // The first formation is like `one`, which is like `other`, which is like the second.
    sameness.sameness_carries_over(one, other, pegs(second))
    sameness.sameness_carries_over(pegs(first), one, pegs(second))
    formations_differ_in_outline(first, second)
  }
}

pub proof fn the_paper_allows(formation: Formation) {
  claim fault_in(pegs(formation)) is none

  prove fault_in(pegs(formation)) is none by { cases formation }
}

pub proof fn formations_differ_in_outline(one: Formation, other: Formation) {
  require is_same_outline(pegs(one), pegs(other))
  claim one == other

  sameness.sameness_goes_both_ways(pegs(one), pegs(other))
  if one is :own(first) and other is :own(second) {
    outline.outlines_have_one_usual_layout(first.layout, second.layout)
  } else if one is :own(_) or other is :own(_) {
    // A shape is never one of the five.
    prove built_in.has(one) or built_in.has(other)
  } else {
    the_five_differ(one, other)
  }
}

proof fn the_five_differ(one: Formation, other: Formation) {
  require one is not :own(_) and other is not :own(_)
  require is_same_outline(pegs(one), pegs(other))
  claim one == other

  prove every order: Order {
    if is_similar(reordered(pegs(one), order), pegs(other)) { one == other }
  } by {
    [a, b, c, d] = reordered(pegs(one), order)
    [p, q, r, s] = pegs(other)
    prove is_same_triangle(a, b, c, p, q, r) and is_same_triangle(a, b, d, p, q, s)
    cases order
  }
}
