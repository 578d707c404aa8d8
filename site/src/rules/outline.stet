// When two layouts of the paper have the same outline, and the one layout that stands for them all.
import ./paper { Layout, Peg, Steps, fault_in, peg, turn }

// Whether sliding, turning and resizing can take one layout to the other, once its eels have taken
// other corners of it, in either direction.
pub spec fn is_same_outline(one: Layout, other: Layout) -> Bool {
  any reordered in reorderings(one) { is_similar(reordered, other) }
}

// The eight ways to share out the corners that keep the same sides.
fn reorderings(layout: Layout) -> [Layout; 8] {
  [a, b, c, d] = layout
  [
    [a, b, c, d], [b, c, d, a], [c, d, a, b], [d, a, b, c],
    [d, c, b, a], [c, b, a, d], [b, a, d, c], [a, d, c, b],
  ]
}

// Any three eels make the same triangle in both, whatever its size and whichever way it points.
spec fn is_similar(one: Layout, other: Layout) -> Bool {
  every i in 0..4 {
    every j in 0..4 {
      every k in 0..4 {
        is_same_triangle(one[i], one[j], one[k], other[i], other[j], other[k])
      }
    }
  }
}

// As complex numbers, (c - a) / (b - a) = (r - p) / (q - p). A mirror image has the conjugate.
spec fn is_same_triangle(a: Peg, b: Peg, c: Peg, p: Peg, q: Peg, r: Peg) -> Bool {
  product(a, c, p, q) == product(a, b, p, r)
}

// (b - a) × (q - p), as complex numbers.
fn product(a: Peg, b: Peg, p: Peg, q: Peg) -> (Int, Int) {
  (x, y) = (b.along - a.along, b.across - a.across)
  (u, v) = (q.along - p.along, q.across - p.across)
  (x * u - y * v, x * v + y * u)
}

// The point r for which p, q and r make the same triangle as a, b and c, if the paper has one.
fn third_corner(a: Peg, b: Peg, c: Peg, p: Peg, q: Peg) -> Peg? {
  side = a.distance_squared(b)
  if side == 0 { return none }
  (x, y) = product(a, c, p, q)
  (along, across) = (b.along - a.along, b.across - a.across)
  (right, down) = (x * along + y * across, y * along - x * across)
  if right % side != 0 or down % side != 0 { return none }
  peg(try Steps.of(p.along + right / side), try Steps.of(p.across + down / side))
}

const all_pegs = List.filled_by(49, i => peg(i % 7 - 3, i / 7 - 3))

// Every way to lay this outline on the paper. Where two eels go decides where the others do.
pub fn layouts_like(layout: Layout) -> List<Layout> {
  var found = List<Layout>()
  for [a, b, c, d] in reorderings(layout) {
    for p in all_pegs {
      for q in all_pegs {
        r = third_corner(a, b, c, p, q) else continue
        s = third_corner(a, b, d, p, q) else continue
        found.push([p, q, r, s])
      }
    }
  }

  found.filter(other => fault_in(other) is none)
}

// Links and saved finds depend on which layout this is, so the ranking must never change.
pub fn usual_layout(layout: Layout) -> Layout {
  require fault_in(layout) is none

  layouts_like(layout).min_by(rank) else panic("a layout is like itself")
}

fn rank(layout: Layout) -> List<Int> {
  [a, b, c, d] = layout
  sides = [(a, b), (b, c), (c, d), (d, a)]
  [
    // An outline looks most like itself when its sides follow the paper's lines.
    -sides.count(((from, to)) => from.along == to.along or from.across == to.across),
    // The eels go clockwise, and as far apart as they can, so that a pose can span any lake.
    -(turn(a, b, c) + turn(c, d, a)),
    // A hint shows the first and third eels, and the further apart they are, the more that says.
    -a.distance_squared(c),
    // The eels turn about the paper's middle.
    layout.sum(corner => corner.distance_squared(peg(0, 0))),
    a.along,
    a.across,
    b.along,
    b.across,
    c.along,
    c.across,
    d.along,
    d.across,
  ]
}
