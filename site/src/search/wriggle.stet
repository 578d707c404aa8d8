// Searches for a short way from a near miss into the band. Settling won't do for that, since it
// heads for the shore itself, however far that is, and can stop with an eel still outside.
import ../geometry/coast { Coast }
import ../geometry/placement { Placement, peg_of }
import ../geometry/plane { Vector, distance, share_along, vector }
import ../rules/formation { Eel, Formation, Pose }
import ../rules/lake { Lake, millimeters }
import ../rules/measures { is_wriggle, wriggle_limit }

// A cell is all the placements in which the two furthest eels are each inside a small square. It's
// given by where the four eels are at its middle.
type Cell = [Vector; 4]

// The squares are halved until they're about a millimeter wide, which is as fine as a pose is.
const most_halvings = 10

// After this many they're about 2 cm wide, and a fit that's been seen is near enough the closest.
const enough_halvings = 6

// Splits the placements that a wriggle can reach into ever smaller cells. It drops a cell only if
// no part of it could be a fit that's closer than any so far.
pub fn shortest_wriggle(lake: Lake, from: Pose) -> Pose? {
  claim if result is some(fit) { lake.fits(fit) and is_wriggle(lake.formation, from, fit) }

  formation = lake.formation
  start = cell_at(formation, Placement.of(from))
  ground = Ground(lake, start)
  var best: Pose? = none, limit = F64(wriggle_limit), cells: List<Cell> = [start]
  for halving in 1..=most_halvings {
    shifts = shifts_to_parts(formation, F64(wriggle_limit) * 0.5.powi(halving))
    leeway = for_each_eel(eel => longest(shifts.map(shift => shift[eel])))
    var kept = List<Cell>()
    for cell in cells {
      for shift in shifts {
        part = for_each_eel(eel => cell[eel] + shift[eel])
        if not ground.may_fit(part, leeway, limit) { continue }
        kept.push(part)
        if not ground.may_fit(part, [0.0; 4], limit) { continue }
        pose = Placement.through(formation, (0, part[0]), (2, part[2])).to_pose() else continue
        if lake.fits(pose) and is_wriggle(formation, from, pose) {
          best = pose
          limit = longest(for_each_eel(eel => part[eel] - start[eel]))
        }
      }
    }

    if best is not none and halving >= enough_halvings { break }
    cells = kept
  }

  best
}

fn for_each_eel<T>(value: fn(Eel) -> T) -> [T; 4] { [value(0), value(1), value(2), value(3)] }

fn longest(moves: [Vector]) -> F64 { moves.map(it => it.length()).max() else panic("no moves") }

fn cell_at(formation: Formation, placement: Placement) -> Cell {
  for_each_eel(eel => placement.corner(formation, eel))
}

// How the eels move from the middle of a cell to the middles of its sixteen parts, which is also
// how they move from there to the corners of a part.
fn shifts_to_parts(formation: Formation, step: F64) -> List<Cell> {
  pairs: [(Eel, Eel); 6] = [(0, 1), (0, 2), (0, 3), (1, 2), (1, 3), (2, 3)]
  (one, other) = pairs.max_by(((a, b)) => distance(peg_of(formation, a), peg_of(formation, b)))
    else panic("there are six pairs")
  ways = [vector(-step, -step), vector(step, -step), vector(step, step), vector(-step, step)]
  ways.flat_map(first => ways.map(second => {
    cell_at(formation, Placement.through(formation, (one, first), (other, second)))
  }))
}

// Where the eels start, with just the stretches of shore that each could come to rest by.
data Ground { start: Cell, stretches: [List<(Vector, Vector)>; 4], reach: F64, minimum_size: F64 }

fn Ground.new(lake: Lake, start: Cell) -> Ground {
  coast = Coast.of(lake.shore)
  all = List.filled_by(coast.points.size, i => (coast.points[i], coast.after(i)))
  reach = F64(millimeters(lake.reach))
  stretches =
    for_each_eel(eel => all.filter(it => is_near(start[eel], F64(wriggle_limit) + reach, it)))
  Ground { start, stretches, reach, minimum_size: F64(millimeters(lake.minimum_size)) }
}

fn is_near(point: Vector, gap: F64, stretch: (Vector, Vector)) -> Bool {
  (from, to) = stretch
  (from.mix(to, share_along(point, from, to)) - point).length_squared() <= gap * gap
}

// This is false only if there's no fit within the limit, wherever each eel goes within its leeway.
fn Ground.may_fit(self, cell: Cell, leeway: [F64; 4], limit: F64) -> Bool {
  for eel in 0..4 {
    next = (eel + 1) % 4
    if distance(@start[eel], cell[eel]) - leeway[eel] >= limit { return false }
    if distance(cell[eel], cell[next]) + leeway[eel] + leeway[next] <= @minimum_size {
      return false
    }

    if not @stretches[eel].any(it => is_near(cell[eel], @reach + leeway[eel], it)) { return false }
  }

  true
}
