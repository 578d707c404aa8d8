// Which lake is meant, and the short code that names it in a link.
import ../rules/formation { Formation, built_in }
import ../rules/lake { Lake }
import ../rules/logbook { Logbook }
import ../rules/shore { Shore }
import ../search/survey { survey }
import ./generator { generate_shore }
import ./sketch { Sketch }
import ./voyage { Stop, minimum_size }

pub type Place =
  | stop(Stop)
  | wild(seed: u32, formation: Formation)
  | drawn(sketch: Sketch, formation: Formation)

// How far from the shore an eel can rest, on any lake that's off the voyage.
const open_sea_reach = 15

// A wild lake that hides more fits than this is a chore.
const most_wild_fits = 8
const most_wild_tries = 20

pub fn Place.lake(self) -> Lake {
  match self {
    :stop(stop) => stop.lake()
    :wild(seed, formation) => open_sea_lake(generate_shore(seed, 2 + seed % 4), formation)
    :drawn(sketch, formation) => open_sea_lake(sketch.shore(), formation)
  }
}

// The fits that the page advertises here, before any has been found.
pub fn Place.chart(self) -> Logbook {
  claim result.lake == @lake() and result.found_count() == 0

  survey(@lake())
}

fn open_sea_lake(take shore: Shore, formation: Formation) -> Lake {
  Lake { shore, formation, reach: open_sea_reach, minimum_size }
}

pub fn Place.title(self) -> Text {
  match self {
    :stop(stop) => stop.title
    :wild(seed, _) => made_up_name(seed)
    :drawn(sketch, _) => made_up_name(sketch.shore().points.sum(point => point.x.abs()))
  }
}

const moods = [
  "Amber", "Quiet", "Pale", "Drowsy", "Crooked", "Velvet", "Bitter", "Misty", "Inky", "Lonely",
  "Glassy",
]

const basins = [
  "Hollow", "Pool", "Mere", "Basin", "Tarn", "Lagoon", "Seep", "Cauldron", "Mirror", "Deep", "Well",
  "Slough", "Loch",
]

fn made_up_name(number: Int) -> Text {
  "{moods[number % moods.size]} {basins[number % basins.size]}"
}

pub fn Place.formation(self) -> Formation {
  match self {
    :stop(stop) => stop.formation
    :wild(_, formation) | :drawn(_, formation) => formation
  }
}

// The same shore, for another formation. A stop of the voyage keeps its own.
pub fn Place.for_formation(self, formation: Formation) -> Place {
  match self {
    :stop(_) => self
    :wild(seed, _) => :wild(seed, formation)
    :drawn(sketch, _) => :drawn(sketch, formation)
  }
}

// The first wild lake from this seed on in which a survey finds a few fits. Some shapes fit few
// shores, so for a player's own it's the twentieth if none before that will do.
pub fn good_wild_place(first_seed: u32, formation: Formation) -> Place {
  var seed = first_seed
  loop {
    place = Place.wild(seed, formation)
    if formation is :own(_) and seed -% first_seed == most_wild_tries - 1 { return place }
    if 1 <= place.chart().entries.size <= most_wild_fits { return place }
    seed = seed +% 1
  }
}

// A shape's layout comes last, so that a link that was cut short can't pass for another lake.
pub fn Place.code(self) -> Text {
  match self {
    :stop(stop) => stop.name
    :wild(seed, formation) => "wild.{formation.name()}.{seed}{ending(formation)}"
    :drawn(sketch, formation) => "drawn.{formation.name()}.{sketch.code()}{ending(formation)}"
  }
}

fn ending(formation: Formation) -> Text {
  if formation is :own(_) { ".{formation.code()}" } else { "" }
}

pub fn Place.from_code(code: Str) -> Place? {
  match code.split('.').list() {
    [name] => Place.stop(try Stop.from_name(name))
    [kind, "shape", shore, layout] => open_sea_place(kind, shore, try Formation.from_code(layout))
    [kind, name, shore] =>
      open_sea_place(kind, shore, try built_in.first_where(it => it.name() == name))
    else => none
  }
}

fn open_sea_place(kind: Str, shore: Str, formation: Formation) -> Place? {
  match kind {
    "wild" => Place.wild(try u32.of(try shore.parse_digits(10)), formation)
    "drawn" => Place.drawn(try Sketch.from_code(shore), formation)
    else => none
  }
}
