import test_tabs { BrowserTab, TestColor, css, wait }
import ../geometry/coast { Coast }
import ../geometry/placement { Placement }
import ../geometry/plane { Vector, heading, vector }
import ../lakes/voyage { Stop }
import ../play/hint { first_hint }
import ../play/school { Pin, School }
import ../play/tracks { tracks_from }
import ../player {
  caption, carry, color_at, drag, eels_at, gaps, lanterns, open_game, play, point_at, start, tally,
}
import ../samples { places }
import ../search/survey { survey }

with test_tabs

test "the pale band is as wide as the reach, on any screen" {
  tab = open_game()
  (width, height) = each((1280, 800), (700, 1000))
  tab.resize(width, height)
  wait(1s)
  coast = Coast.of(Stop.nursery.lake().shore)
  for milepost in [1000.0, 9000.0, 20_000.0] {
    landing = coast.at(milepost)
    inward = landing.direction.perpendicular()
    inside = color_at(tab, "#seabed", landing.point + inward * 225.0)
    outside = color_at(tab, "#seabed", landing.point + inward * 275.0)
    expect inside.r > outside.r + 25
  }
}

test "each eel's head is drawn on its corner, in its own color" {
  expect eels_at(open_game(), start) == [0, 1, 2, 3]
}

test "dragging the water slides the square" {
  tab = open_game()
  drag(tab, vector(0.0, 0.0), vector(1000.0, 500.0))
  expect eels_at(tab, start.map(it => it + vector(1000.0, 500.0))) == [0, 1, 2, 3]
}

test "dragging an eel turns and resizes the square about the opposite one" {
  tab = open_game()
  drag(tab, start[2], vector(2100.0, 1700.0))
  corners = [start[0], vector(2100.0, -1300.0), vector(2100.0, 1700.0), vector(-900.0, 1700.0)]
  expect eels_at(tab, corners) == [0, 1, 2, 3]
  tab.click("Regroup")
  expect eels_at(tab, start) == [0, 1, 2, 3]
}

test "the wheel resizes the square, and a sideways roll turns it" {
  tab = open_game()
  for _ in 0..6 { tab.scroll_by(css("#water"), 0.0, -120.0) }
  grown = start.map(it => it * 0.3.exp())
  expect eels_at(tab, grown) == [0, 1, 2, 3]
  for _ in 0..6 { tab.scroll_by(css("#water"), 120.0, 0.0) }
  expect eels_at(tab, grown.map(it => it.rotate(heading(0.3)))) == [0, 1, 2, 3]
}

test "a slow scroll on a trackpad resizes the square" {
  set_time_limit(120s)
  tab = open_game()
  for _ in 0..48 { tab.scroll_by(css("#water"), 0.0, -1.0) }

  // That's 2% more than 223.6 cm.
  expect tab.texts(css(".limits dd"))[2] == "229 cm"
}

// A figure is rounded up to whole centimeters, and each move rounds the pose by a millimeter or so.
fn shows(figure: Str, millimeters: F64) -> Bool {
  figure.cut(' ').0.to_float() is some(shown) and shown.is_near(millimeters / 10.0 + 0.5, 1.0)
}

test "a roll does as much in small pieces as in large ones, either way and on either axis" {
  set_time_limit(180s)
  (piece, way) = each((1, 1.0), (3, -1.0), (40, 1.0), (120, -1.0))
  tab = open_game()
  for _ in 0..120 / piece { tab.scroll_by(css("#water"), 0.0, -way * F64(piece)) }
  expect shows(tab.texts(css(".limits dd"))[2], 2236.0 * (way * 0.05).exp())

  // Fern's gap changes by about 8 cm in a turn of this size.
  tab.click("Regroup")
  for _ in 0..120 / piece { tab.scroll_by(css("#water"), way * F64(piece), 0.0) }
  gap = Coast.of(Stop.nursery.lake().shore).gap(start[1].rotate(heading(way * 0.05)))
  expect shows(gaps(tab)[1], gap)
}

test "Escape takes back a drag, and the rest of it does nothing" {
  tab = open_game()
  carry(tab, start[1], vector(3000.0, 0.0))
  tab.press("escape")
  point_at(tab, vector(3000.0, 1000.0))
  tab.pointer_up()
  expect eels_at(tab, start) == [0, 1, 2, 3]
}

test "a tap pins an eel to the shore, and its button frees it" {
  tab = open_game()
  drag(tab, start[3], start[3])
  expect tab.attribute("Pin Iris", "aria-pressed") == "true" and gaps(tab)[3] == "on the shore"
  landing = Coast.of(Stop.nursery.lake().shore).nearest(start[3]).point
  expect eels_at(tab, [landing]) == [3]
  tab.click("Pin Iris")
  expect tab.attribute("Pin Iris", "aria-pressed") == "false"
    and gaps(tab)[3].starts_with("resting")
}

test "the list gives each eel's distance from the shore" {
  coast = Coast.of(Stop.nursery.lake().shore)
  [coral, fern, sky, iris] =
    start.map(it => (coast.gap(it) / 10.0).ceil().to_fixed(0)) else panic("four")
  expect open_game().texts(css(".crew li")) == [
    "Coral resting, {coral} cm",
    "Fern {fern} cm away",
    "Sky {sky} cm away",
    "Iris {iris} cm away",
  ]
}

test "an eel that's held near the shore has its own gap, and the player isn't told to let go" {
  tab = open_game()
  landing = Coast.of(Stop.nursery.lake().shore).nearest(start[2])
  carry(tab, start[2], landing.point - landing.direction.perpendicular() * 115.0)
  expect gaps(tab)[2] == "resting, 12 cm" and caption(tab).starts_with("Get all four eels")
}

fn has_bead(tab: BrowserTab, place: Vector) -> Bool {
  wait(1s)
  color = color_at(tab, "#water", place)
  color.a > 200 and color.b > color.r + 100
}

test "two pins show the tracks, and a free eel that's brought to a bead rests there" {
  set_time_limit(120s)
  tab = open_game()
  lake = Stop.nursery.lake()
  anchor = Pin { eel: 0, at: Coast.of(lake.shore).nearest(start[0]).point }
  sky = tracks_from(lake, anchor, 1)[0]
  bead = sky.landfalls.max_by(it => it.y) else panic("the track has no landfall")

  tab.click("Pin Coral")
  expect caption(tab) == "Coral is pinned. Pin a second eel to see where the others could go."
  expect not has_bead(tab, bead)
  tab.click("Pin Fern")
  expect caption(tab).starts_with("Slide a pinned eel along the shore")
  expect has_bead(tab, bead)

  // Near the edge of the seabed, nothing but the track is drawn.
  outskirts = sky.path.filter(it => 4400.0 < it.max_abs_component() < 4900.0)
  expect not outskirts.is_empty() and outskirts.all(it => color_at(tab, "#water", it).a > 30)

  tab.click("Pin Fern")
  expect not has_bead(tab, bead)

  tab.click("Pin Fern")
  coast = Coast.of(lake.shore)
  school = School(:square).toggling_pin(coast, 0)?.toggling_pin(coast, 1) else panic("no pins")
  drag(tab, school.corner(2), bead)
  expect gaps(tab)[0] == "on the shore" and gaps(tab)[1] == "on the shore"
  expect gaps(tab)[2].starts_with("resting") and eels_at(tab, [anchor.at, bead]) == [0, 2]
}

fn has_gold_ring(tab: BrowserTab, head: Vector) -> Bool {
  wait(1s)

  // This side of the ring is clear of Coral's body.
  color = color_at(tab, "#water", head + vector(0.0, -280.0))
  color.a > 200 and color.r > 240 and color.g > 200
}

test "an eel rests at the shown reach and no further, in the list and by its ring" {
  tab = open_game()
  landing = Coast.of(Stop.nursery.lake().shore).nearest(start[0])
  [near, far] = [245.0, 255.0].map(it => landing.point - landing.direction.perpendicular() * it)
    else panic("two")
  drag(tab, start[0], near)
  expect gaps(tab)[0] == "resting, 25 cm" and has_gold_ring(tab, near)
  tab.click("Regroup")
  drag(tab, start[0], far)
  expect gaps(tab)[0] == "26 cm away" and not has_gold_ring(tab, far)
}

test "a square that's too small is shown the outline that it has to outgrow" {
  tab = open_game()
  drag(tab, start[2], start[0] + vector(700.0, 700.0))
  wait(1s)

  // The outline is dashed, so several places along its lower side are tried.
  middle = start[0] + vector(350.0, 350.0)
  side =
    [-80.0, -40.0, 0.0, 40.0, 80.0].map(x => color_at(tab, "#water", middle + vector(x, 750.0)))
  expect side.any(color => color.a > 150 and color.r > color.g + 100)
}

// Where the eels begin, worked out by hand from their pegs and a step of (900, 160).
const other_formations = [
  (Stop.slipper, [(-1640, -1220), (1960, -580), (1640, 1220), (-1960, 580)]),
  (Stop.crystal, [(-2700, -480), (320, -1800), (2700, 480), (-320, 1800)]),
  (Stop.anvil, [(-740, -1060), (1060, -740), (1640, 1220), (-1960, 580)]),
  (Stop.manta, [(-1800, -320), (-580, -1960), (2700, 480), (-1220, 1640)]),
]

test "on coming to another formation's lake, the eels are drawn and measured in that formation" {
  set_time_limit(120s)
  tab = open_game()
  for (stop, points) in other_formations {
    tab.click("Lakes")
    tab.click(css(".cards a", showing: stop.title))
    corners = places(points)
    expect eels_at(tab, corners) == [0, 1, 2, 3]
    coast = Coast.of(stop.lake().shore)
    expect gaps(tab) == corners.map(corner => {
      gap = (coast.gap(corner) / 10.0).ceil().to_int_clamped()
      if gap <= stop.reach { "resting, {gap} cm" } else { "{gap} cm away" }
    })
  }
}

test "a kite's lanterns, rings and find are drawn on the kite's corners" {
  set_time_limit(120s)
  tab = open_game("/?lake=manta")
  lake = Stop.manta.lake()
  hint = first_hint(survey(lake), School(:kite).pose) else panic("there's no hint")
  kite = Placement.of(hint.pose).corners(:kite)
  tab.click("Hint")
  tab.click("Hint")
  expect lanterns(tab, kite) == [0, 2]

  play(tab, kite, formation: :kite)
  wait(3s)

  // An eel's body lies along a side, so the far side of its ring is clear. The gold is tinted by
  // the eel's own glow, and Sky's takes its red down to 239.
  for eel, head in kite {
    ahead = (head - kite[(eel + 3) % 4]).normalize_or_zero()
    ring = color_at(tab, "#water", head + ahead * 280.0)
    expect ring.a > 200 and ring.r > 230 and ring.g > 200 and ring.b < 160
  }

  tab.click("Regroup")
  wait(2s)
  gold = TestColor { r: 255, g: 214, b: 120, a: 255 }
  expect kite.all(corner => color_at(tab, "#water", corner) == gold)
  expect tab.count(css(".pips span")) == 6 and tab.count(css(".pips .found")) == 1
}

test "with reduced motion the picture holds still, and the eels still go where they're put" {
  set_time_limit(120s)
  is_reduced = each(false, true)
  tab = open_game()
  tab.set_reduced_motion(is_reduced)
  drag(tab, vector(0.0, 0.0), vector(1000.0, 500.0))
  moved = start.map(it => it + vector(1000.0, 500.0))
  expect eels_at(tab, moved) == [0, 1, 2, 3]

  // Fern's body waves about on the way to Coral.
  body = [0.2, 0.4, 0.6].map(share => moved[1].mix(moved[0], share))
  before = body.map(it => color_at(tab, "#water", it))
  wait(1s)
  expect (body.map(it => color_at(tab, "#water", it)) == before) == is_reduced
}
