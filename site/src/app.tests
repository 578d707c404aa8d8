import test_tabs { css, wait }
import ./geometry/placement { Placement }
import ./geometry/plane { vector }
import ./lakes/voyage { Stop }
import ./player {
  answers, caption, carry, carry_to, color_at, drag, eels_at, figures, gaps, lanterns, open_game,
  open_on_touch_screen, place_in_address, play, point_at, put_finger, slide_finger, start, tally,
}
import ./rules/formation { Pose }
import ./samples { places }

with test_tabs

test "README.md's first find goes as it says" {
  tab = open_game()
  expect tab.is_visible("The Nursery") and tally(tab) == "Found 0 of 1 square"
  for _ in 0..2 { tab.click("Hint") }
  square = places([(2557, 1271), (-1007, 3665), (-3401, 101), (163, -2293)])
  expect lanterns(tab, square) == [0, 2]
  for eel in [0, 2] { drag(tab, start[eel], square[eel]) }
  expect caption(tab) == "You found a square! That completes the lake."
}

test "a fit counts when it's let go, and the eels then settle onto it" {
  tab = open_game()
  square = answers(Stop.nursery.lake())[0]
  carry_to(tab, square[0] + vector(90.0, 0.0), square[2] + vector(0.0, 110.0))
  expect caption(tab) == "All four can rest here. Let go!" and tally(tab) == "Found 0 of 1 square"
  tab.pointer_up()
  expect caption(tab) == "You found a square! That completes the lake."
  expect tally(tab) == "Found 1 of 1 square" and tab.count(css(".pips .found")) == 1
  expect gaps(tab).all(gap => gap is "resting, 0 cm" | "resting, 1 cm")
  expect eels_at(tab, square) == [0, 1, 2, 3]
}

test "a fit that's taken back before it's let go doesn't count" {
  tab = open_game()
  square = answers(Stop.nursery.lake())[0]
  carry_to(tab, square[0], square[2])
  tab.press("escape")
  tab.pointer_up()
  expect tally(tab) == "Found 0 of 1 square"
}

test "eels that begin on a fit are counted when the player lets go, as the page asks" {
  tab = open_game("/?lake=wild.square.2799")
  expect gaps(tab).all(gap => gap.starts_with("resting"))
  point_at(tab, vector(0.0, 0.0))
  tab.pointer_down()
  expect caption(tab) == "All four can rest here. Let go!"
  tab.pointer_up()
  expect caption(tab).starts_with("You found a square")
}

test "eels that are taken back to a find aren't told to get onto the shore" {
  tab = open_game()
  play(tab, answers(Stop.nursery.lake())[0])
  carry(tab, vector(0.0, 0.0), vector(900.0, 0.0))
  tab.press("escape")
  tab.pointer_up()
  expect caption(tab).starts_with("You've already found this square.")
}

test "the same square with other eels on its corners isn't counted again" {
  set_time_limit(120s)
  tab = open_game()
  [a, b, c, d] = answers(Stop.nursery.lake())[0] else panic("a square has four corners")
  play(tab, [a, b, c, d])
  for renamed in [[b, c, d, a], [c, d, a, b], [d, a, b, c]] {
    play(tab, renamed)
    expect caption(tab).starts_with("You've already found this square.")
    expect tally(tab) == "Found 1 of 1 square"
  }
}

test "eels that edge along a square swim onto it the first time, and stay put the second" {
  set_time_limit(120s)
  tab = open_game("/?lake=kraken")
  edged = Placement.of(Pose { x: -2761, y: -831, step_x: -1080, step_y: -103 }).corners(:square)
  play(tab, edged)
  expect caption(tab) == "You found a square! 6 more to go."
    and tally(tab) == "Found 1 of 7 squares"
  expect eels_at(tab, answers(Stop.kraken.lake())[0]) == [0, 1, 2, 3]
  play(tab, edged)
  expect caption(tab) == "That's too like a square you've already found to count again."
  expect tally(tab) == "Found 1 of 7 squares" and eels_at(tab, edged) == [0, 1, 2, 3]
}

test "an exact fit is taken for the same narrow shape turned end for end, and only once" {
  set_time_limit(120s)
  tab = open_game("/?lake=wild.shape.0.10445612")
  shape = place_in_address(tab).formation()
  exact = places([(-3715, -1031), (-548, -3050), (1007, -3685), (-2217, -917)])
  play(tab, exact, formation: shape)
  expect tally(tab) == "Found 1 of 2 shapes"
  expect eels_at(tab, places([(1193, -3079), (-2235, -908), (-3917, -227), (-425, -3207)]))
    == [0, 1, 2, 3]
  play(tab, exact, formation: shape)
  expect caption(tab) == "That's too like a shape you've already found to count again."
  expect figures(tab) == [1, 1, 1, 1] and tally(tab) == "Found 1 of 2 shapes"
}

test "as a find settles, each eel keeps the corner that it was brought to" {
  tab = open_game()
  [a, b, c, d] = answers(Stop.nursery.lake())[0] else panic("a square has four corners")
  play(tab, [c, d, a, b])
  expect tally(tab) == "Found 1 of 1 square" and eels_at(tab, [c, d, a, b]) == [0, 1, 2, 3]
}

test "a square is drawn in gold once it's found, and not before" {
  tab = open_game()
  square = answers(Stop.nursery.lake())[0]
  wait(1s)
  expect square.all(corner => color_at(tab, "#water", corner).a < 200)
  play(tab, square)
  tab.click("Regroup")
  wait(2s)
  for corner in square {
    color = color_at(tab, "#water", corner)
    expect (color.r, color.g, color.b, color.a) == (255, 214, 120, 255)
  }
}

test "a huddle of resting eels is too small to count" {
  tab = open_game()
  drag(tab, start[2], start[0] + vector(-230.0, 300.0))
  drag(tab, vector(2000.0, 2000.0), vector(2220.0, 1950.0))
  expect gaps(tab).all(gap => gap.starts_with("resting"))
  expect caption(tab) == "Too small. Every side has to be longer than 150 cm."
  expect tally(tab) == "Found 0 of 1 square" and tab.count(css(".unmet")) == 1
}

test "the limits and the size are shown" {
  // The first square's side is 2 × √(110² + 20²) cm, which is 223.6.
  expect open_game().texts(css(".limits dd")) == ["25 cm of the shore", "150 cm", "224 cm"]
}

test "hints light one corner and then the opposite one, and following them finds the square" {
  set_time_limit(120s)
  tab = open_game()
  square = answers(Stop.nursery.lake())[0]
  expect lanterns(tab, square).is_empty()
  tab.click("Hint")
  expect lanterns(tab, square) == [0] and caption(tab).contains("Pin Coral there")
  tab.click("Pin Fern")
  tab.press("h")
  expect tab.attribute("Pin Fern", "aria-pressed") == "false"
  expect lanterns(tab, square) == [0, 2] and tab.is_disabled("Hint")
  expect caption(tab) == "Bring Coral and Sky to the lanterns of their colors."
  play(tab, square)
  tab.click("Regroup")
  expect tally(tab) == "Found 1 of 1 square" and lanterns(tab, square).is_empty()
  expect tab.is_disabled("Hint")
}

test "a hint stays behind when the lake changes" {
  tab = open_game()
  tab.click("Hint")
  tab.click("Lakes")
  tab.click(css(".cards a", showing: "Mussel Bank"))
  expect caption(tab).starts_with("Get all four eels onto the shore.")
}

test "the page fits a small phone, and a finger can play it" {
  set_time_limit(120s)
  tab = open_game()
  tab.resize(320, 568)
  expect not tab.overflows_horizontally(css("html"))
  square = answers(Stop.nursery.lake())[0]
  for eel in [0, 2] {
    put_finger(tab, 1, start[eel])
    slide_finger(tab, 1, square[eel])
    tab.finger_up()
  }

  expect tally(tab) == "Found 1 of 1 square"

  // This is a long caption, and it has the Next lake button beside it.
  tab.press("left")
  wait(3s)
  expect caption(tab).starts_with("You've already found")
  expect tab.bounding_box(css(".caption p")).height <= tab.bounding_box(css(".caption")).height

  tab.click("Draw a lake")
  expect tab.bounding_box(css(".stage")).y >= 0.0
}

test "Copy link is all on a tablet's screen" {
  tab = open_on_touch_screen("/?lake=wild.square.3")
  tab.resize(1024, 768)
  button = tab.bounding_box("Copy link")
  expect button.x + button.width <= 1024.0
}

test "nothing spills out of the panel or the page on a touch screen, in play or while drawing" {
  set_time_limit(120s)
  tab = open_on_touch_screen("/?lake=wild.square.3")
  for is_drawing in [false, true] {
    if is_drawing { tab.click("Draw a lake") }
    for (width, height) in [(320, 568), (568, 320), (740, 360), (768, 1024), (1366, 1024)] {
      tab.resize(width, height)
      expect not tab.overflows_horizontally(css("html, .panel > *, .caption"))
    }
  }
}

test "a random session doesn't break a shape's lake" {
  set_time_limit(180s)
  open_game("/?lake=wild.shape.6.20246415").run_random_steps(40)
}

test "a random session doesn't break the page" {
  set_time_limit(180s)
  open_game().run_random_steps(40)
}
