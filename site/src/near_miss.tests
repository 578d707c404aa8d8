// A near miss, as a player meets it on the page.
import test_tabs { BrowserTab, css, wait }
import ./geometry/coast { Coast }
import ./geometry/plane { Vector, vector }
import ./lakes/voyage { Stop }
import ./play/school { School }
import ./player {
  caption, carry, carry_to, drag, eels_at, figures, gaps, open_game, open_on_touch_screen, play,
  put_finger, slide_finger, start, tally,
}
import ./rules/formation { Formation }
import ./samples { places }

with test_tabs

fn tap_the_water(tab: BrowserTab) { drag(tab, vector(0.0, 0.0), vector(0.0, 0.0)) }

test "a near miss counts once it's let go, is saved, and isn't closed a second time" {
  set_time_limit(120s)
  tab = open_game()
  miss = places([(2666, 1108), (-992, 3796), (-3680, 138), (-22, -2550)])
  figures: List<Text> = ["resting, 3 cm", "resting, 12 cm", "resting, 21 cm", "32 cm away"]
  carry_to(tab, miss[0], miss[2])
  wait(3s)
  expect gaps(tab) == figures and tally(tab) == "Found 0 of 1 square"
  tab.pointer_up()
  expect caption(tab) == "You found a square! That completes the lake."
  expect tally(tab) == "Found 1 of 1 square"
  expect eels_at(tab, places([(2557, 1271), (-1007, 3665), (-3401, 101), (163, -2293)]))
    == [0, 1, 2, 3]

  tab.reload()
  expect tally(tab) == "Found 1 of 1 square"
  play(tab, miss)
  expect gaps(tab) == figures and eels_at(tab, miss) == [0, 1, 2, 3]
}

fn first_diamond() -> List<Vector> {
  places([(-3890, 1819), (-1376, -2132), (3238, -1331), (724, 2620)])
}

test "a miss of 10 cm counts nothing if it's taken back, and is closed if it's let go" {
  set_time_limit(120s)
  tab = open_game("/?lake=crystal")
  miss = places([(-3967, 2030), (-1371, -2071), (3413, -1252), (817, 2849)])
  drag(tab, School(:diamond).corner(0), miss[0])
  before = gaps(tab)
  carry(tab, School(:diamond).corner(2), miss[2])
  expect gaps(tab) == ["resting, 11 cm", "resting, 4 cm", "17 cm away", "25 cm away"]
  tab.press("escape")
  tab.pointer_up()
  expect gaps(tab) == before and tally(tab) == "Found 0 of 3 diamonds"
  drag(tab, School(:diamond).corner(2), miss[2])
  expect tally(tab) == "Found 1 of 3 diamonds" and eels_at(tab, first_diamond()) == [0, 1, 2, 3]
}

test "a miss of 11 cm stays put, and a key brings it near, but only a tap closes it" {
  set_time_limit(120s)
  tab = open_game("/?lake=crystal")
  play(
    tab,
    places([(-3633, 1831), (-1149, -2139), (3471, -1373), (987, 2597)]),
    formation: :diamond,
  )
  expect gaps(tab) == ["26 cm away", "19 cm away", "24 cm away", "resting, 9 cm"]
  expect tally(tab) == "Found 0 of 3 diamonds"
  tab.press("left")
  expect gaps(tab) == ["20 cm away", "resting, 14 cm", "18 cm away", "resting, 7 cm"]
  expect tally(tab) == "Found 0 of 3 diamonds"
  tap_the_water(tab)
  expect tally(tab) == "Found 1 of 3 diamonds" and eels_at(tab, first_diamond()) == [0, 1, 2, 3]
}

test "a pinch on a phone closes a miss that has all four eels outside the band, once it's over" {
  set_time_limit(120s)
  tab = open_on_touch_screen("/?lake=kraken", size: (390, 800))
  miss = places([(3014, -2964), (2350, -772), (158, -1436), (822, -3628)])

  // A pinch about the formation's middle takes each eel along with the finger that's on it.
  for (finger, eel) in [(1, 0), (2, 2)] { put_finger(tab, finger, start[eel]) }
  for (finger, eel) in [(1, 0), (2, 2)] { slide_finger(tab, finger, miss[eel]) }
  figures: List<Text> = ["16 cm away", "15 cm away", "19 cm away", "13 cm away"]
  expect gaps(tab) == figures
  first = each(1, 2)
  tab.finger_up(finger: first)
  expect gaps(tab) == figures and tally(tab) == "Found 0 of 7 squares"
  tab.finger_up(finger: 3 - first)
  expect tally(tab) == "Found 1 of 7 squares" and tab.count(css(".crew [aria-pressed=true]")) == 0
  expect eels_at(tab, places([(2818, -3005), (2152, -851), (-2, -1517), (664, -3671)]))
    == [0, 1, 2, 3]
}

test "a brush of a second finger doesn't take a near miss from the finger that holds it" {
  set_time_limit(120s)
  tab = open_on_touch_screen("/", size: (390, 800))
  put_finger(tab, 1, start[0])
  slide_finger(tab, 1, vector(2666.0, 1108.0))
  tab.finger_up()
  put_finger(tab, 1, start[2])
  slide_finger(tab, 1, vector(-3680.0, 138.0))
  figures: List<Text> = ["resting, 3 cm", "resting, 12 cm", "resting, 21 cm", "32 cm away"]
  expect gaps(tab) == figures
  put_finger(tab, 2, vector(4500.0, 4500.0))
  tab.finger_up(finger: 2)
  expect gaps(tab) == figures and tally(tab) == "Found 0 of 1 square"
  slide_finger(tab, 1, vector(-3000.0, 138.0))
  expect gaps(tab) == ["resting, 3 cm", "33 cm away", "32 cm away", "resting, 17 cm"]
  slide_finger(tab, 1, vector(-3680.0, 138.0))
  tab.finger_up()
  expect tally(tab) == "Found 1 of 1 square"
}

test "pins don't hold a wriggle back, and they come off" {
  set_time_limit(120s)
  tab = open_game("/?lake=mussels")
  (coast, anchor) = (Coast.of(Stop.mussels.lake().shore), vector(-3012.0, 1306.0))
  drag(tab, start[0], anchor)
  tab.click("Pin Coral")
  tab.click("Pin Fern")
  pinned = School(:square).pulled(coast, 0, anchor)?.toggling_pin(coast, 0)?.toggling_pin(coast, 1)
  carry(tab, pinned?.corner(1) else panic("no pins"), vector(-896.0, -3016.0))
  expect gaps(tab)[..3] == ["on the shore", "on the shore", "26 cm away"]
  expect gaps(tab)[3].starts_with("resting") and tab.count(css(".crew [aria-pressed=true]")) == 2
  tab.pointer_up()
  expect tally(tab) == "Found 1 of 1 square" and tab.count(css(".crew [aria-pressed=true]")) == 0
  expect eels_at(tab, places([(-3093, 1204), (-1065, -3030), (3169, -1002), (1141, 3232)]))
    == [0, 1, 2, 3]
}

test "a shape's near miss is closed too" {
  set_time_limit(120s)
  tab = open_game("/?lake=wild.shape.6.20246415")
  shape = Formation.from_code("20246415") else panic("no such shape")
  carry_to(tab, vector(-1641.0, 3873.0), vector(-661.0, -211.0), formation: shape)
  expect gaps(tab) == ["resting, 14 cm", "resting, 14 cm", "resting, 4 cm", "22 cm away"]
  tab.pointer_up()
  expect tally(tab) == "Found 1 of 10 shapes"
  expect eels_at(tab, places([(-1582, 3705), (882, 2129), (-694, -335), (1892, 2351)]))
    == [0, 1, 2, 3]
}

test "the eels swim onto the diamond that was lined up, from a near miss or from a fit" {
  set_time_limit(120s)
  tab = open_game("/?lake=wild.diamond.7")
  (from, to) = each(
    ([(-181, -2149), (777, 497), (-1297, 2399), (-2255, -247)], [0, 1, 2, 3]),
    ([(-1320, 2412), (-2325, -272), (-234, -2232), (771, 452)], [2, 3, 0, 1]),
  )

  play(tab, places(from), formation: :diamond)
  expect tally(tab) == "Found 1 of 8 diamonds"
  expect eels_at(tab, places([(-172, -2252), (750, 392), (-1336, 2260), (-2258, -384)])) == to
}

test "a near miss can send the eels across the lake, to a kite that points another way" {
  set_time_limit(120s)
  tab = open_game("/?lake=manta")
  carry_to(tab, vector(-2993.0, -2118.0), vector(1712.0, 2702.0), formation: :kite)
  expect figures(tab) == [25, 5, 18, 7]
  tab.pointer_up()
  expect caption(tab) == "You found a kite! 5 more to go."
  expect eels_at(tab, places([(-2556, 1863), (-3918, -223), (254, -2947), (-70, 2025)]))
    == [0, 1, 2, 3]
}

test "a near miss with no fit in reach stays put, with the usual advice" {
  set_time_limit(120s)
  tab = open_game("/?lake=mussels")
  carry_to(tab, vector(2222.0, 3829.0), vector(1188.0, -1661.0))
  expect figures(tab) == [7, 23, 23, 27]
  tab.pointer_up()
  expect figures(tab) == [7, 23, 23, 27] and tally(tab) == "Found 0 of 1 square"
  expect caption(tab).starts_with("Get all four eels onto the shore.")
}

test "How to play tells of the wriggle" {
  tab = open_game()
  tab.click("How to play")
  expect tab.has_text(css(".help"), "no eel over 10 cm outside the band, and they wriggle the rest")
}
