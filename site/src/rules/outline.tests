import ../samples { laid }

fn wedge() -> Layout { laid([(0, 0), (2, 0), (1, 1), (0, 1)]) }

fn are_one(one: Layout, other: Layout) -> Bool { usual_layout(one) == usual_layout(other) }

test "turning, resizing and reordering leave an outline the same" {
  other = laid(each([(0, 0), (2, 2), (0, 2), (-1, 1)], [(-3, -1), (-1, -1), (1, -3), (-3, -3)]))
  expect are_one(wedge(), other)
}

test "a mirror image is another outline, unless turning gives it too" {
  expect not are_one(wedge(), laid([(0, 0), (-2, 0), (-1, 1), (0, 1)]))
  expect are_one(
    laid([(-2, -2), (1, 0), (-2, 2), (0, 0)]),
    laid([(2, -2), (-1, 0), (2, 2), (0, 0)]),
  )
}

test "the same points with other sides are another outline" {
  expect not are_one(
    laid([(-2, -2), (1, 0), (-2, 2), (0, 0)]),
    laid([(-2, -2), (0, 0), (1, 0), (-2, 2)]),
  )
}

// A plain model: going clockwise, each side's share of the way round, and the angle after it. It
// starts from whichever corner puts them in the lowest order.
fn measured(layout: Layout) -> List<Int> {
  var points = layout.map(it => (F64(it.along), F64(it.across)))
  twice_area = [0, 1, 2, 3].sum(i => {
    points[i].0 * points[(i + 1) % 4].1 - points[i].1 * points[(i + 1) % 4].0
  })

  if twice_area < 0.0 { points.reverse() }
  sides = List.filled_by(4, i => {
    (points[(i + 1) % 4].0 - points[i].0, points[(i + 1) % 4].1 - points[i].1)
  })

  whole = sides.sum(((x, y)) => x.hypot(y))
  figures = [0, 1, 2, 3].flat_map(i => {
    ((x, y), (u, v)) = (sides[i], sides[(i + 1) % 4])
    [x.hypot(y) / whole, (x * v - y * u).atan2(x * u + y * v)].map(
      it => (it * 1.0e6).round().to_int_clamped()
    )
  })

  [0, 2, 4, 6].map(at => figures[at..] + figures[..at]).sorted()[0]
}

test "on a corner of the paper, layouts have one usual layout just if they measure the same" {
  set_time_limit(120s)
  corner = List.filled_by(points, point).filter(it => it.along <= 0 and it.across <= 0)
  var usual_of = Map<List<Int>, Layout>()
  for b in corner {
    for c in corner {
      for d in corner {
        layout = [peg(-2, -3), b, c, d]
        if fault_in(layout) is not none { continue }
        usual = usual_layout(layout)
        expect measured(usual) == measured(layout)
        expect usual_of.get_or_insert(measured(layout), usual) == usual
      }
    }
  }

  expect usual_of.size > 100
}

test "any layout measures the same as every one that's like it" (layout: Layout) {
  if fault_in(layout) is not none { return }
  expect layouts_like(layout).has(layout)
  for other in layouts_like(layout) { expect measured(other) == measured(layout) }
}
