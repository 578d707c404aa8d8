// The layouts of the paper that have an outline, and the one that stands for them all.
import ./complex
import ./paper { Layout, Peg, Steps, fault_in, peg, turn }
import ./sameness { is_same_outline, is_same_triangle, is_similar, reordered, way }

// The point r for which p, q and r make the same triangle as a, b and c, if the paper has one.
fn third_corner(a: Peg, b: Peg, c: Peg, p: Peg, q: Peg) -> Peg? {
  claim if result is some(r) { is_same_triangle(a, b, c, p, q, r) }

  shift = try way(a, c).times(way(p, q)).over(way(a, b))
  peg(try Steps.of(p.along + shift.x), try Steps.of(p.across + shift.y))
}

proof fn third_corner_is_found(a: Peg, b: Peg, c: Peg, p: Peg, q: Peg, r: Peg) {
  require a != b and is_same_triangle(a, b, c, p, q, r)
  claim third_corner(a, b, c, p, q) == r

  complex.dividing_undoes_multiplying(way(p, r), way(a, b))
}

// Where the first two eels go decides where the others do.
fn laid_from(layout: Layout, p: Peg, q: Peg) -> Layout? {
  [a, b, c, d] = layout
  [p, q, try third_corner(a, b, c, p, q), try third_corner(a, b, d, p, q)]
}

proof fn layout_is_found(layout: Layout, other: Layout) {
  require layout[0] != layout[1] and is_similar(layout, other)
  claim laid_from(layout, other[0], other[1]) == other

  third_corner_is_found(layout[0], layout[1], layout[2], other[0], other[1], other[2])
  third_corner_is_found(layout[0], layout[1], layout[3], other[0], other[1], other[3])
}

fn similar_layouts(layout: Layout) -> List<Layout> {
  proved require layout[0] != layout[1]
  claim every other: Layout { result.has(other) == is_similar(layout, other) }

  var found = List<Layout>()
  for i in 0..points {
    // It has the similar layouts whose first two eels are on points that have been tried.
    for j in 0..points {
      invariant every other: Layout {
        found.has(other)
          == (is_similar(layout, other) and (number(other[0]), number(other[1])) < (i, j))
      }

      prove every other: Layout {
        if is_similar(layout, other) and number(other[0]) == i and number(other[1]) == j {
          laid_from(layout, point(i), point(j)) == other
        }
      } by {
        layout_is_found(layout, other)
      }

      if laid_from(layout, point(i), point(j)) is some(laid) {
        proof sameness.two_triangles_are_enough(layout, laid)
        found.push(laid)
      }
    }
  }

  found
}

// The paper's points are numbered in reading order.
const points = 49

fn number(of: Peg) -> Int { 7 * (of.across + 3) + of.along + 3 }

fn point(at: Int) -> Peg { peg(at % 7 - 3, at / 7 - 3) }

// Every way to lay this outline on the paper.
pub fn layouts_like(layout: Layout) -> List<Layout> {
  require fault_in(layout) is none
  claim every other: Layout {
    result.has(other) == (fault_in(other) is none and is_same_outline(layout, other))
  }

  var found = List<Layout>()
  for order in 0..8 {
    invariant every other: Layout {
      found.has(other) == any done in 0..order { is_similar(reordered(layout, done), other) }
    }

    found.append(similar_layouts(reordered(layout, order)))
  }

  found.filter(it => fault_in(it) is none)
}

// The layout that stands for all those with this outline.
pub fn usual_layout(layout: Layout) -> Layout {
  require fault_in(layout) is none
  claim is_usual(result) and is_same_outline(layout, result)

  usual = layouts_like(layout).min_by(rank) else panic("a layout is like itself")
  prove every other: Layout {
    if fault_in(other) is none and is_same_outline(usual, other) { rank(usual) <= rank(other) }
  } by {
    sameness.sameness_carries_over(layout, usual, other)
  }

  usual
}

pub spec fn is_usual(layout: Layout) -> Bool {
  fault_in(layout) is none and every other: Layout {
    if fault_in(other) is none and is_same_outline(layout, other) { rank(layout) <= rank(other) }
  }
}

pub proof fn outlines_have_one_usual_layout(one: Layout, other: Layout) {
  require is_usual(one) and is_usual(other) and is_same_outline(one, other)
  claim one == other

  sameness.sameness_goes_both_ways(one, other)
  prove rank(one) == rank(other)
}

// Links and saved finds depend on which layout comes first, so this must never change.
fn rank(layout: Layout) -> (Int, Int, Int, Int, (Int, Int, Int, Int)) {
  [a, b, c, d] = layout
  (
    // An outline looks most like itself when its sides follow the paper's lines.
    slant(a, b) + slant(b, c) + slant(c, d) + slant(d, a),
    // The eels go clockwise, and as far apart as they can, so that a pose can span any lake.
    -(turn(a, b, c) + turn(c, d, a)),
    // A hint shows the first and third eels, and the further apart they are, the more that says.
    -a.distance_squared(c),
    // The eels turn about the paper's middle.
    layout.sum(corner => corner.distance_squared(peg(0, 0))),
    (number(a), number(b), number(c), number(d)),
  )
}

fn slant(from: Peg, to: Peg) -> Int {
  if from.along == to.along or from.across == to.across { 0 } else { 1 }
}
