import test_tabs { BrowserTab, css, role, wait }
import ../lakes/place { Place }
import ../player {
  answers, caption, drag, eels_at, offered, open_game, open_on_touch_screen, place_in_address, play,
  play_on, tally,
}
import ../samples { dart, made, places, wedge }

with test_tabs

type Points = List<(Int, Int)>

const lake_4 = "/?lake=wild.square.4"
const wedge_points: Points = [(0, 0), (2, 0), (1, 1), (0, 1)]
const wedge_fit: Points = [(2602, -1629), (-2224, 3183), (-2217, -1636), (196, -4042)]

fn point_on_paper(tab: BrowserTab, point: (Int, Int)) {
  tab.point_at(css(".paper"), F64(100 * point.0), F64(100 * point.1))
}

fn drag_on_paper(tab: BrowserTab, from: (Int, Int), to: (Int, Int)) {
  point_on_paper(tab, from)
  tab.pointer_down()
  point_on_paper(tab, to)
  tab.pointer_up()
}

// Where the paper's outline has its corners.
fn drawn(tab: BrowserTab) -> Points {
  (tab.attribute(css(".paper .outline"), "points") else "").split(' ').list().filter_map(corner => {
    (x, y) = corner.cut(',')
    ((try x.to_int()) / 100, (try (try y).to_int()) / 100)
  })
}

// Opens the paper, and drags each eel to its point with the mouse.
fn lay(tab: BrowserTab, points: Points) {
  tab.click("Make a formation")
  for eel, from in drawn(tab) {
    // An earlier eel may have come to this one's point.
    if points[..eel].has(from) { tab.click(css(".eels button", showing: crew[eel].name)) }
    drag_on_paper(tab, from, points[eel])
  }

  expect drawn(tab) == points
}

fn make(tab: BrowserTab, points: Points) {
  lay(tab, points)
  tab.click("Use it")
}

fn paper_says(tab: BrowserTab) -> Text { tab.texts(css(".maker [role=status]")).join("") }

test "the paper opens on the present formation, and one of the five is that one, with its finds" {
  set_time_limit(240s)
  tab = open_game(lake_4)
  play(tab, answers(Place.wild(4, :square).lake())[0])
  tab.click("Kite")
  tab.click("Make a formation")
  expect drawn(tab) == [(-2, 0), (-1, -2), (3, 0), (-1, 2)]
    and paper_says(tab) == "That's the kite."
  expect tab.texts(css(".eels small")) == ["-2, 0", "-1, -2", "3, 0", "-1, 2"]
  tab.click("Cancel")
  make(tab, [(0, 0), (2, 1), (1, 3), (-1, 2)])
  expect tab.address() == lake_4 and tally(tab) == "Found 1 of 1 square"
  make(tab, [(0, 0), (0, 1), (2, 1), (2, 0)])
  expect tab.address() == "/?lake=wild.rectangle.4"
  make(tab, [(0, 2), (2, 1), (0, -3), (-2, 1)])
  expect tab.address() == "/?lake=wild.kite.4" and offered(tab).is_empty()
  make(tab, [(0, 0), (3, 0), (3, 1), (0, 1)])
  expect tab.address().starts_with("/?lake=wild.shape.4.")
  expect offered(tab) == ["-3,-9 3,-9 3,9 -3,9"]
}

test "an outline has one link and its own finds, however it's laid, and its mirror image has others" {
  set_time_limit(240s)
  tab = open_game(lake_4)
  make(tab, wedge_points)
  expect tally(tab) == "Found 0 of 2 shapes"
  play_on(tab, wedge(), wedge_fit)
  expect caption(tab).starts_with("You found a shape!") and tally(tab) == "Found 1 of 2 shapes"
  link = tab.address()
  for points in [[(0, 0), (2, 2), (0, 2), (-1, 1)], [(-3, -1), (-1, -1), (1, -3), (-3, -3)]] {
    make(tab, points.list())
    expect tab.address() == link and tally(tab) == "Found 1 of 2 shapes" and offered(tab).size == 1
  }

  mirrored: Points = [(0, 0), (-2, 0), (-1, 1), (0, 1)]
  make(tab, mirrored)
  expect tab.address() != link and tally(tab).starts_with("Found 0 of") and offered(tab).size == 2
  play_on(tab, made(mirrored), [(-2197, -1605), (2671, 2733), (2406, -1870), (-28, -4039)])
  tab.reload()
  expect tally(tab).starts_with("Found 1 of")
  tab.click("Shape 2")
  expect tab.address() == link and tally(tab) == "Found 1 of 2 shapes"
}

test "a dart is drawn and counted, and the same points with other sides are another shape" {
  set_time_limit(240s)
  tab = open_game("/?lake=wild.square.6")
  make(tab, [(-2, -2), (1, 0), (-2, 2), (0, 0)])
  fit: Points = [(-694, -336), (1892, 2350), (-1582, 3704), (882, 2128)]
  play_on(tab, dart(), fit)
  expect tally(tab) == "Found 1 of 10 shapes" and tab.texts(css(".limits dd"))[2] == "293 cm"
  expect eels_at(tab, places(fit)).sorted() == [0, 1, 2, 3]
  make(tab, [(-2, -2), (0, 0), (1, 0), (-2, 2)])
  expect tally(tab) == "The page found no shapes here. Can you?" and offered(tab).size == 2
}

test "a shape that has no fit on a shore says so" {
  set_time_limit(120s)
  tab = open_game(lake_4)
  make(tab, [(0, 0), (2, 0), (3, 1), (1, 1)])
  expect tally(tab) == "The page found no shapes here. Can you?"
}

test "the paper says why it can't be used, and Escape or Cancel changes nothing" {
  set_time_limit(240s)
  tab = open_game(lake_4)
  drag(tab, vector(0.0, 0.0), vector(500.0, 300.0))
  before = tab.screen()
  refusals: List<(Points, Text)> = [
    ([(0, 0), (0, 0), (1, 1), (0, 1)], "Each eel needs a point of its own."),
    ([(0, 0), (1, 0), (2, 0), (0, 1)], "Three eels are in a line."),
    ([(0, 0), (2, 2), (2, 0), (0, 2)], "The sides cross."),
    ([(-2, 0), (2, 0), (2, 1), (-2, 1)], "That's too long and thin."),
  ]

  for (points, reason) in refusals {
    lay(tab, points)
    expect paper_says(tab) == reason and tab.is_disabled("Use it")
    tab.press("escape")
    expect tab.screen() == before and tab.address() == lake_4
  }

  lay(tab, wedge_points)
  expect paper_says(tab) == "That's a shape of your own." and not tab.is_disabled("Use it")
  tab.click("Cancel")
  expect tab.screen() == before and tab.address() == lake_4
}

test "a drag that ends outside the dialog leaves it open" {
  tab = open_game(lake_4)
  tab.click("Make a formation")
  drag_on_paper(tab, (-1, -1), (-6, -6))
  expect drawn(tab) == [(-3, -3), (1, -1), (1, 1), (-1, 1)]
}

test "the voyage offers the paper only in Lakes, where it opens a new wild lake" {
  set_time_limit(120s)
  tab = open_game("/?lake=slipper")
  expect not tab.is_visible("Make a formation")
  tab.click("Lakes")
  tab.click("Make a formation")
  expect paper_says(tab) == "That's the rectangle."
  tab.press("escape")
  expect tab.is_visible("A new wild lake") and not tab.is_visible("Use it")
  make(tab, wedge_points)
  place = place_in_address(tab)
  expect place is :wild(_, _) and place.formation() == wedge() and not tab.is_visible(role(:dialog))
  expect 1 <= place.chart().entries.size <= 8
  tab.click("Lakes")
  tab.click(css(".atlas button", showing: "Shape 1"))
  expect tab.address() != "/?lake={place.code()}" and tab.address().ends_with(wedge().code())
}

fn press_times(tab: BrowserTab, key: Str, times: Int) {
  for _ in 0..times { tab.press(key) }
}

// Uses no pointer, from opening the paper to closing it.
fn make_by_keys(tab: BrowserTab, points: Points) {
  tab.press_in("Make a formation", "enter")
  for eel, (x, y) in drawn(tab) {
    tab.press("{eel + 1}")
    (right, down) = (points[eel].0 - x, points[eel].1 - y)
    press_times(tab, if right > 0 { "right" } else { "left" }, right.abs())
    press_times(tab, if down > 0 { "down" } else { "up" }, down.abs())
  }

  expect drawn(tab) == points
  tab.press("u")
}

test "a sixth shape pushes out the oldest, whose lake and find stay under Your lakes" {
  set_time_limit(300s)
  tab = open_game(lake_4)
  make(tab, wedge_points)
  play_on(tab, wedge(), wedge_fit)
  (link, outline) = (tab.address(), offered(tab)[0])
  var newest_first = List<Text>()
  for x in [-3, -2, -1, 1, 2] {
    points: Points = [(0, -3), (3, 0), (x, 3), (-3, -1)]
    if x == 1 { make_by_keys(tab, points) } else { make(tab, points) }
    expect tab.address() == "/?lake={Place.wild(4, made(points)).code()}"
    newest_first.insert(
      0,
      tab.attribute(css("[aria-pressed=true] .formation polygon"), "points") else "",
    )
  }

  tab.reload()
  expect offered(tab) == newest_first and not newest_first.has(outline)
  tab.click("Lakes")
  expect tab.texts(css(".atlas .row > button"))[4..]
    == ["Kite", "Shape 1", "Shape 2", "Shape 3", "Shape 4", "Shape 5", "Make a formation"]
  expect tab.texts(css(".cards small"))[9..] == ["Shape · 1 found"]
  expect tab.attribute(css(".cards .formation polygon"), "points") == outline
  tab.click(css(".cards a", showing: "Shape · 1 found"))
  expect tab.address() == link and tally(tab) == "Found 1 of 2 shapes"
  expect offered(tab) == [outline] + newest_first[..4]
}

test "the paper's keys leave the lake's eels alone, and can't use a layout that's refused" {
  tab = open_game(lake_4)
  before = tab.screen()
  tab.press_in("Make a formation", "enter")
  for key in ["2", "left", "left", "w", "h", "u"] { tab.press(key) }
  expect paper_says(tab) == "Each eel needs a point of its own."
  expect tab.is_focused(css(".eels button", showing: "Fern"))
  tab.press("escape")
  expect tab.screen() == before and tab.is_focused("Make a formation")
}

test "the arrows move the eel that Tab has come to" {
  tab = open_game(lake_4)
  tab.press_in("Make a formation", "enter")
  for key in ["up", "tab", "right"] { tab.press(key) }
  expect drawn(tab) == [(-1, -2), (2, -1), (1, 1), (-1, 1)]
}

test "the paper and its buttons fit a touch screen, and a finger can make a shape" {
  set_time_limit(240s)
  (width, height) = each((320, 568), (568, 320), (768, 1024))
  tab = open_on_touch_screen(lake_4, size: (width, height))
  tab.tap("Make a formation")
  wait(1s)
  for target in [css(".paper"), css(".maker [role=status]"), css(".maker footer")] {
    box = tab.bounding_box(target)
    expect box.x >= 0.0 and box.x + box.width <= F64(width)
    expect box.y >= 0.0 and box.y + box.height <= F64(height)
  }

  tab.finger_down(css(".paper"), 100.0, 100.0)
  paper = tab.bounding_box(css(".paper"))
  tab.finger_move(css(".paper"), -100.0, 100.0)
  expect paper_says(tab) == "Each eel needs a point of its own."
  expect tab.bounding_box(css(".paper")) == paper
  expect not tab.overflows_horizontally(css(".maker, .maker .notes"))
  tab.finger_move(css(".paper"), 290.0, 220.0)
  tab.finger_up()
  expect drawn(tab) == [(-1, -1), (1, -1), (3, 2), (-1, 1)]
  tab.tap("Use it")
  expect offered(tab).size == 1 and not tab.overflows_horizontally(css("html, .panel > *"))
}
