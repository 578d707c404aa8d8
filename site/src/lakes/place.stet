// Which lake is meant, and the short code that names it in a link.
import ../rules/formation { Formation, built_in }
import ../rules/lake { Lake }
import ../rules/logbook { Logbook }
import ../rules/shore { Shore }
import ../search/survey { survey }
import ./generator { generate_shore }
import ./sketch { Sketch }
import ./voyage { Stop, minimum_size }

pub type Place =
  | stop(Stop)
  | wild(seed: u32, formation: Formation)
  | drawn(sketch: Sketch, formation: Formation)

// How far from the shore an eel can rest, on any lake that's off the voyage.
const open_sea_reach = 15

// A wild lake that hides more fits than this is a chore.
const most_wild_fits = 8
const most_wild_tries = 20

pub fn Place.lake(self) -> Lake {
  match self {
    :stop(stop) => stop.lake()
    :wild(seed, formation) => open_sea_lake(generate_shore(seed, 2 + seed % 4), formation)
    :drawn(sketch, formation) => open_sea_lake(sketch.shore(), formation)
  }
}

// The fits that the page advertises here, before any has been found.
pub fn Place.chart(self) -> Logbook {
  claim result.lake == @lake() and result.found_count() == 0

  survey(@lake())
}

fn open_sea_lake(take shore: Shore, formation: Formation) -> Lake {
  Lake { shore, formation, reach: open_sea_reach, minimum_size }
}

pub fn Place.title(self) -> Text {
  match self {
    :stop(stop) => stop.title
    :wild(seed, _) => made_up_name(seed)
    :drawn(sketch, _) => made_up_name(sketch.shore().points.sum(point => point.x.abs()))
  }
}

const moods = [
  "Amber", "Quiet", "Pale", "Drowsy", "Crooked", "Velvet", "Bitter", "Misty", "Inky", "Lonely",
  "Glassy",
]

const basins = [
  "Hollow", "Pool", "Mere", "Basin", "Tarn", "Lagoon", "Seep", "Cauldron", "Mirror", "Deep", "Well",
  "Slough", "Loch",
]

fn made_up_name(number: Int) -> Text {
  "{moods[number % moods.size]} {basins[number % basins.size]}"
}

pub fn Place.formation(self) -> Formation {
  match self {
    :stop(stop) => stop.formation
    :wild(_, formation) | :drawn(_, formation) => formation
  }
}

// The same shore, for another formation. A stop of the voyage keeps its own.
pub fn Place.for_formation(self, formation: Formation) -> Place {
  match self {
    :stop(_) => self
    :wild(seed, _) => :wild(seed, formation)
    :drawn(sketch, _) => :drawn(sketch, formation)
  }
}

// The first wild lake from this seed on in which a survey finds a few fits. Some shapes fit few
// shores, so for a player's own it's the twentieth if none before that will do.
pub fn good_wild_place(first_seed: u32, formation: Formation) -> Place {
  claim result is :wild(seed, held)
    and held == formation
    and if formation is :own(_) {
      seed -% first_seed < 20
        and (seed -% first_seed == 19 or 1 <= result.chart().entries.size <= 8)
    } else {
      1 <= result.chart().entries.size <= 8
    }

  var seed = first_seed
  loop {
    invariant formation is not :own(_) or seed -% first_seed < most_wild_tries

    place = Place.wild(seed, formation)
    if formation is :own(_) and seed -% first_seed == most_wild_tries - 1 { return place }
    if 1 <= place.chart().entries.size <= most_wild_fits { return place }
    seed = seed +% 1
  }
}

pub fn Place.code(self) -> Text {
  match self {
    :stop(stop) => stop.name
    :wild(seed, formation) => open_sea_code("wild", "{seed}", formation)
    :drawn(sketch, formation) => open_sea_code("drawn", sketch.code(), formation)
  }
}

// A shape's layout comes last, so that a link that was cut short can't pass for another lake.
fn open_sea_code(kind: Str, shore: Str, formation: Formation) -> Text {
  start = "{kind}.{formation.name()}.{shore}"
  if formation is :own(_) { "{start}.{formation.code()}" } else { start }
}

// A lake's link and its page of the journal go by its code, so two formations share neither.
pub proof fn formations_never_share_a_code(place: Place, one: Formation, other: Formation) {
  require place is not :stop(_) and one != other
  claim if place.for_formation(one).code() returns first
      and place.for_formation(other).code() returns second {
    first != second
  }

  if place is :wild(seed, _) { open_sea_codes_differ("wild", "{seed}", one, other) }
  if place is :drawn(sketch, _) and sketch.code() returns shore {
    open_sea_codes_differ("drawn", shore, one, other)
  }
}

proof fn open_sea_codes_differ(kind: Str, shore: Str, one: Formation, other: Formation) {
  require one != other
  claim open_sea_code(kind, shore, one) != open_sea_code(kind, shore, other)
}

pub fn Place.from_code(code: Str) -> Place? {
  match code.split('.').list() {
    [name] => Place.stop(try Stop.from_name(name))
    [kind, "shape", shore, layout] => open_sea_place(kind, shore, try Formation.from_code(layout))
    [kind, name, shore] =>
      open_sea_place(kind, shore, try built_in.first_where(it => it.name() == name))
    else => none
  }
}

fn open_sea_place(kind: Str, shore: Str, formation: Formation) -> Place? {
  match kind {
    "wild" => Place.wild(try u32.of(try shore.parse_digits(10)), formation)
    "drawn" => Place.drawn(try Sketch.from_code(shore), formation)
    else => none
  }
}
