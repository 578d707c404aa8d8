// A closed line that can be walked along. It's a Shore in floating point.
import ../rules/shore { Shore }
import ../rules/stretch { ShorePoint, seabed_radius }
import ./plane { Vector, distance, share_along, vector }

pub type Coast {
  pub readonly points: List<Vector>,
  // How far it is from the first point to each point, and lastly all the way round.
  mileposts: List<F64>,
}

// A place on a coast, with how far round that is and which way the coast runs there.
pub data Landing { point: Vector, milepost: F64, direction: Vector }

pub fn Coast.new(take points: List<Vector>) -> Coast {
  var mileposts: List<F64> = [0.0]
  for i, point in points {
    mileposts.push(mileposts[i] + distance(point, points[(i + 1) % points.size]))
  }

  Coast { points, mileposts }
}

pub fn Coast.of(shore: Shore) -> Coast {
  Coast(shore.points.map(point => vector(F64(point.x), F64(point.y))))
}

pub fn Coast.to_shore(self) -> Shore {
  Shore {
    points: @points.map(point => ShorePoint { x: on_seabed(point.x), y: on_seabed(point.y) }),
  }
}

fn on_seabed(coordinate: F64) -> Int {
  coordinate.round().to_int_clamped(-seabed_radius, seabed_radius)
}

pub fn Coast.length(self) -> F64 { @mileposts[@points.size] }

pub fn Coast.after(self, index: Size) -> Vector { @points[(index + 1) % @points.size] }

fn Coast.landing(self, index: Size, share: F64) -> Landing {
  (from, to) = (@points[index], @after(index))
  Landing {
    point: from.mix(to, share),
    milepost: @mileposts[index] + share * distance(from, to),
    direction: (to - from).normalize_or_zero(),
  }
}

// The place that's this far round. It may be negative, or more than one lap.
pub fn Coast.at(self, milepost: F64) -> Landing {
  if @length() == 0.0 { return @landing(0, 0.0) }
  wanted = milepost.floor_mod(@length())
  index = min(@mileposts.partition_point(it => it <= wanted), @points.size) - 1
  run = @mileposts[index + 1] - @mileposts[index]
  @landing(index, if run > 0.0 { (wanted - @mileposts[index]) / run } else { 0.0 })
}

pub fn Coast.nearest(self, point: Vector) -> Landing {
  var best_index = 0, best_share = 0.0, least = F64.infinity()
  for i, from in @points {
    to = @after(i)
    share = share_along(point, from, to)
    gap = (from.mix(to, share) - point).length_squared()
    if gap < least { (best_index, best_share, least) = (i, share, gap) }
  }

  @landing(best_index, best_share)
}

pub fn Coast.gap(self, point: Vector) -> F64 { distance(point, @nearest(point).point) }

// The line from one milepost to a later one, within the first lap.
pub fn Coast.between(self, from: F64, to: F64) -> List<Vector> {
  var line: List<Vector> = [@at(from).point]
  for i, point in @points {
    if from < @mileposts[i] < to { line.push(point) }
  }

  line + [@at(to).point]
}

// Places at equal steps all the way round.
pub fn Coast.spaced(self, count: Size) -> List<Vector> {
  List.filled_by(count, i => @at(@length() * F64(i) / F64(count)).point)
}
