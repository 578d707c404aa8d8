import ../geometry/plane { heading }
import ../lakes/voyage { Stop }
import ../rules/formation { built_in }
import ../rules/lake { Lake }
import ../rules/paper { Layout }
import ../samples { canal, dart, five_and, made, upright_square }

// The canal's banks are at y = ±1500, and the square's corners start at (±1000, ±1000).
fn banks() -> Coast { Coast.of(canal(height: 3000).shore) }

fn pinned(eels: [Eel]) -> School {
  var school = School { formation: :square, pose: upright_square(0) }
  for eel in eels {
    school = school.toggling_pin(banks(), eel) else panic("it wasn't pinned")
  }

  school
}

fn corners(school: School?) -> List<(Int, Int)> {
  moved = school else return []
  moved.formation.corners(moved.pose).map(it => (it.x, it.y))
}

test "pulling a loose eel leaves the opposite one where it was" {
  expect corners(pinned([]).pulled(banks(), 2, vector(-1000.0, 3000.0)))
    == [(-1000, -1000), (1000, 1000), (-1000, 3000), (-3000, 1000)]
}

test "the first pin slides the formation, and the second stretches it" {
  expect corners(pinned([0])) == [(-1000, -1500), (1000, -1500), (1000, 500), (-1000, 500)]
  expect corners(pinned([0, 3])) == [(-1000, -1500), (2000, -1500), (2000, 1500), (-1000, 1500)]
}

test "a third pin frees the first, and a second tap frees that eel" {
  expect [0, 1, 2, 3].filter(eel => pinned([0, 3, 2]).is_pinned(eel)) == [2, 3]
  expect [0, 1, 2, 3].filter(eel => pinned([0, 3, 0]).is_pinned(eel)) == [3]
  expect pinned([0, 3, 3, 0]).pins == :loose
}

test "either pinned eel slides along the shore while the other stays" {
  school = pinned([0, 3])
  expect corners(school.pulled(banks(), 3, vector(0.0, 1900.0)))
    == [(-1000, -1500), (2000, -2500), (3000, 500), (0, 1500)]
  expect corners(school.pulled(banks(), 0, vector(0.0, -1900.0)))
    == [(0, -1500), (3000, -500), (2000, 2500), (-1000, 1500)]
}

test "a free eel is pulled along its track" {
  expect corners(pinned([0, 3]).pulled(banks(), 1, vector(2200.0, -2500.0)))
    == [(-1000, -1500), (2000, -2500), (3000, 500), (0, 1500)]
}

test "the eels can't be piled up, or slid off the seabed" {
  expect pinned([]).pulled(banks(), 2, vector(-1000.0, -1000.0)) is none
  expect pinned([]).slid(banks(), vector(1.0e6, 0.0))?.pose == upright_square(5000)
}

test "a walking eel hops over the anchor" {
  var school = pinned([0, 1])
  for _ in 0..20 {
    :two(_, slider) = school.pins else panic("a pin was lost")
    school = school.walked(banks(), slider, -100.0) else panic("it's stuck")
  }

  expect school.corner(1).x < -1900.0
}

type Spot = Int where -6000 <= it <= 6000
type Move = pin(Eel) | slide(Spot, Spot) | pull(Eel, Spot, Spot) | twist(Spot, u8)

test "a pinned eel never leaves the shore" (stop: Stop, layout: Layout, moves: List<Move>) {
  is_own = each(false, true)
  shore = stop.lake().shore
  coast = Coast.of(shore)
  var school = School(if is_own { Formation.of(layout) else dart() } else { stop.formation })
  for move in moves {
    moved = match move {
      :pin(eel) => school.toggling_pin(coast, eel)
      :slide(x, y) => school.slid(coast, vector(F64(x), F64(y)))
      :pull(eel, x, y) => school.pulled(coast, eel, vector(F64(x), F64(y)))
      :twist(angle, growth) => school.twisted(coast, heading(F64(angle)) * (F64(growth) / 100.0))
    }

    school = moved else school
    for eel, corner in school.formation.corners(school.pose) {
      expect not school.is_pinned(eel) or shore.is_within(10, corner)
    }
  }
}

test "no lake starts with its eels on a fit, or too small" {
  stop = each(Stop.all)
  pose = School(stop.formation).pose
  expect stop.lake().is_large_enough(pose) and not stop.lake().fits(pose)
}

test "whichever two eels are pinned first, the formation stays large enough" {
  (lake, one, other) = (each(Stop.all).lake(), each(0..4), each(0..4))
  coast = Coast.of(lake.shore)
  school = School(lake.formation).toggling_pin(coast, one)?.toggling_pin(coast, other)
  expect school is some(it) and lake.is_large_enough(it.pose)
}

test "a twist that isn't a number moves nothing, however the eels are pinned" {
  pins: List<Eel> = each([], [0], [0, 3], [1, 3])
  expect pinned(pins).twisted(banks(), vector(each(0.0, 1.0), 0.0) / 0.0) is none
}

test "any formation starts on the seabed, and large enough" (layout: Layout) {
  for formation in five_and(layout) {
    pose = School(formation).pose
    expect Lake { ..canal(), formation }.is_large_enough(pose)
    expect formation.corners(pose).all(it => it.x.abs() < 5000 and it.y.abs() < 5000)
  }
}

test "two pins of any of the five stay 90 cm apart" {
  (one, other) = (each(0..4), each(0..4))
  expect one == other or School(each(built_in)).least_room(one, other) == 900.0
}

test "the eels on each side of a dent can be pinned as near as a small fit needs" {
  // These two are 60 cm apart when the dart's shortest side is 170 cm.
  school = School(dart()).toggling_pin(banks(), 1)?.toggling_pin(banks(), 3) else panic("no pins")
  :two(anchor, _) = school.pins else panic("a pin was lost")
  moved = school.pulled(banks(), 3, anchor.at + vector(600.0, 0.0)) else panic("it's stuck")
  expect distance(moved.corner(1), moved.corner(3)).is_near(600.0, 2.0)
}

test "in any shape, a walking eel hops over the anchor" (layout: Layout, slider: Eel) {
  // The first shape reaches from one corner of the paper to the other.
  for formation in [made([(-3, -3), (3, -3), (3, 3), (-3, 2)]), Formation.of(layout) else dart()] {
    anchor = Pin { eel: (slider + each(1..4)) % 4, at: vector(0.0, -1500.0) }
    var school = School(formation).strung_from(banks(), anchor, slider, vector(1500.0, -1500.0))
      else panic("no pins")
    for _ in 0..30 {
      :two(_, pin) = school.pins else panic("a pin was lost")
      school = school.walked(banks(), pin, -100.0) else panic("it's stuck")
    }

    expect school.corner(slider).x < -1000.0
  }
}
