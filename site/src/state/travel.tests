import test_tabs { BrowserTab, css, wait }
import ../geometry/coast { Coast }
import ../geometry/placement { Placement }
import ../geometry/plane { vector }
import ../lakes/place { Place }
import ../lakes/sketch { Sketch }
import ../lakes/voyage { Stop }
import ../player {
  answers, caption, cards, carry, carry_to, eels_at, figures, offered, open_game, place_in_address,
  play, point_at, save_finds, start, tally,
}
import ../rules/formation { Pose }
import ../samples { dart, parallelogram, places, wedge }
import ../search/survey { survey }

with test_tabs

fn title(tab: BrowserTab) -> List<Text> { tab.texts(css(".tally hgroup > *")) }

test "finishing a lake offers the next, and Back returns to the finished one" {
  tab = open_game()
  expect title(tab) == ["Lake 1 of 9", "The Nursery"] and not tab.is_visible("Next lake")
  play(tab, answers(Stop.nursery.lake())[0])
  tab.click("Next lake")
  expect title(tab) == ["Lake 2 of 9", "Mussel Bank"] and tab.address() == "/?lake=mussels"
  expect tally(tab) == "Found 0 of 1 square" and eels_at(tab, start) == [0, 1, 2, 3]
  expect tab.texts(css(".limits dd"))[0] == "20 cm of the shore"
  tab.back()
  expect title(tab)[1] == "The Nursery" and tally(tab) == "Found 1 of 1 square"
}

test "a later visit goes on with the last lake and its finds" {
  set_time_limit(120s)
  tab = open_game("/?lake=slipper")
  rectangles = answers(Stop.slipper.lake())
  play(tab, rectangles[2], formation: :rectangle)
  expect caption(tab) == "You found a rectangle! 3 more to go."
  tab.visit("/")
  expect title(tab)[1] == "Lost Slipper" and tally(tab) == "Found 1 of 4 rectangles"
  play(tab, rectangles[2][2..] + rectangles[2][..2], formation: :rectangle)
  expect caption(tab).starts_with("You've already found this rectangle.")
}

test "two tabs on one lake share their finds" {
  set_time_limit(120s)
  (one, other) = (open_game("/?lake=sisters"), open_game("/?lake=sisters"))
  squares = answers(Stop.sisters.lake())
  play(one, squares[0])
  play(other, squares[1])
  expect tally(one) == "Found 2 of 3 squares" and tally(other) == "Found 2 of 3 squares"
}

test "opening another lake in another tab doesn't take away the news of a find" {
  tab = open_game()
  play(tab, answers(Stop.nursery.lake())[0])
  _ = open_game("/?lake=kraken")
  expect caption(tab) == "You found a square! That completes the lake."
}

test "a damaged link says so, and opens a lake that works" {
  tab = open_game("/?lake=wild.squ")
  expect tab.has_text(css(".toast"), "That link doesn't lead to a lake.")
  expect title(tab)[1] == "The Nursery" and tab.address() == "/?lake=nursery"
}

test "a find counts even when it can't be saved" {
  tab = open_game()
  tab.set_storage_full(true)
  play(tab, answers(Stop.nursery.lake())[0])
  expect tally(tab) == "Found 1 of 1 square"
}

test "a drag doesn't carry over to another lake" {
  tab = open_game()
  play(tab, answers(Stop.nursery.lake())[0])
  tab.click("Next lake")
  carry(tab, vector(0.0, 0.0), vector(900.0, 0.0))
  tab.back()
  point_at(tab, vector(1200.0, 0.0))
  tab.pointer_up()
  expect eels_at(tab, start) == [0, 1, 2, 3]
}

test "a saved find that doesn't fit isn't counted, drawn or called complete" {
  tab = open_game()
  save_finds(tab, :stop(:nursery), [Pose { x: 0, y: 0, step_x: 1500, step_y: 0 }])
  tab.reload()
  expect tally(tab) == "Found 0 of 1 square" and not tab.is_visible("Next lake")
  tab.click("Lakes")
  wait(1s)
  expect tab.texts(css(".cards small"))[0] == "Square · new" and tab.count(css(".cards .find")) == 0
}

test "after the last lake of the voyage comes a wild one" {
  tab = open_game("/?lake=kraken")
  save_finds(tab, :stop(:kraken), survey(Stop.kraken.lake()).entries.map(it => it.pose))
  expect tally(tab) == "Found 7 of 7 squares"
  tab.click("Next lake")
  expect title(tab)[0] == "The open sea" and tally(tab).starts_with("Found 0 of ")
}

test "the first find completes a lake that advertises nothing, and the next lake has its shape" {
  set_time_limit(120s)
  tab = open_game("/?lake=wild.shape.9.10434613")
  expect tally(tab) == "The page found no shapes here. Can you?" and not tab.is_visible("Next lake")
  carry_to(tab, vector(383.0, 3609.0), vector(-2422.0, 1704.0), formation: parallelogram())
  expect figures(tab) == [1, 10, 4, 10]
  tab.pointer_up()
  expect caption(tab) == "You found a shape that wasn't on the chart! That completes the lake."
  expect tally(tab) == "Found 1 of 1 shape"
  tab.reload()
  expect tally(tab) == "Found 1 of 1 shape"
  tab.click("Lakes")
  expect cards(tab)[9..] == ["Shape · complete"]
  tab.click("Close")
  tab.click("Next lake")
  expect place_in_address(tab) is :wild(seed, shape) and seed != 9 and shape == parallelogram()
}

test "a saved find that's within 60 cm of two diamonds stands for the one that was known first" {
  set_time_limit(120s)
  tab = open_game()
  save_finds(tab, :wild(7, :diamond), [Pose { x: -777, y: 90, step_x: 181, step_y: -774 }])
  tab.visit("/?lake=wild.diamond.7")
  expect tally(tab) == "Found 1 of 8 diamonds"
  play(tab, places([(-530, -2331), (718, 607), (-1514, 2889), (-2762, -49)]), formation: :diamond)
  expect caption(tab).starts_with("You've already found this diamond.")
  play(tab, places([(-172, -2252), (750, 392), (-1336, 2260), (-2258, -384)]), formation: :diamond)
  expect tally(tab) == "Found 2 of 8 diamonds"
}

test "a kite that isn't on the chart raises the total, and is still there after a reload" {
  set_time_limit(120s)
  tab = open_game("/?lake=manta")
  save_finds(tab, :stop(:manta), survey(Stop.manta.lake()).entries.map(it => it.pose))
  expect tally(tab) == "Found 6 of 6 kites"
  kite = Placement.of(Pose { x: -882, y: -1043, step_x: 272, step_y: 1011 }).corners(:kite)
  play(tab, kite, formation: :kite)
  expect caption(tab)
    == "You found a kite that wasn't on the chart! That's one more than the lake promised."
  tab.reload()
  expect tally(tab) == "Found 7 of 7 kites"
  play(tab, kite, formation: :kite)
  expect caption(tab).starts_with("You've already found") and tally(tab) == "Found 7 of 7 kites"
}

test "a find that was saved before fits had to be 210 cm apart still counts" {
  tab = open_game("/?lake=manta")
  loose = Pose { x: -901, y: 43, step_x: 1034, step_y: 997 }
  save_finds(tab, :stop(:manta), survey(Stop.manta.lake()).entries.map(it => it.pose) + [loose])
  expect tally(tab) == "Found 7 of 7 kites"
  tab.reload()
  expect tally(tab) == "Found 7 of 7 kites"
}

// These are the shapes' pegs at three units a step, moved to the middle of the icon.
const dart_icon = "-4,-8 -4,4 8,4 -7,7"
const wedge_icon = "-5,-9 4,-9 4,9 -5,0"

fn dart_lakes() -> List<Place> {
  sketch = Sketch.from_stroke(Coast.of(Stop.sisters.lake().shore).points)
  [Place.wild(6, dart()), Place.wild(64, dart()), Place.drawn(sketch, dart())]
}

test "a link gives a friend the same shore, shape and total, and the shape is then offered" {
  set_time_limit(120s)
  place = each(dart_lakes())
  tab = open_game("/?lake={place.code()}")
  expect title(tab)[1] == place.title() and tab.address() == "/?lake={place.code()}"
  expect tally(tab) == "Found 0 of {place.chart().entries.size} shapes"
  expect offered(tab) == [dart_icon] and tab.attribute("Shape 1", "aria-pressed") == "true"
  tab.click("Kite")
  tab.reload()
  tab.click("Shape 1")
  expect tab.address() == "/?lake={place.code()}"
}

test "a link to a shape that has lost its last character says so, and adds no formation" {
  set_time_limit(120s)
  link = each(dart_lakes()).code()
  tab = open_game("/?lake={link.first_bytes(link.size - 1)}")
  expect tab.has_text(css(".toast"), "That link doesn't lead to a lake.")
  tab.visit("/?lake=wild.square.4")
  expect offered(tab).is_empty()
}

test "a link that lays a shape out in another way leads to its one address" {
  tab = open_game("/?lake=wild.shape.4.33534434")
  expect tab.address() == "/?lake={Place.wild(4, wedge()).code()}" and offered(tab) == [wedge_icon]
}

test "two tabs share their shapes" {
  one = open_game("/?lake={Place.wild(4, wedge()).code()}")
  other = open_game("/?lake={Place.wild(6, dart()).code()}")
  expect offered(one) == [dart_icon, wedge_icon] and offered(other) == [dart_icon, wedge_icon]
}
