import test_tabs { BrowserTab, css, open_blank_tab }
import ../geometry/plane { Vector, vector }
import ../player {
  caption, carry, drag, eels_at, open_game, play, point_at, put_finger, slide_finger, start, tally,
}
import ../samples { places }

with test_tabs

fn draw(tab: BrowserTab, points: [(Int, Int)]) {
  tab.click("Draw a lake")
  for i, place in places(points) {
    point_at(tab, place)
    if i == 0 { tab.pointer_down() }
  }

  tab.pointer_up()
}

// This is enlarged to a base of 8.6 m at y = 2.15 m, and a height of 4.3 m.
const triangle = [(-2000, 1000), (2000, 1000), (0, -1000)]

test "a drawn right triangle has its two squares, and a friend gets the same lake by its link" {
  set_time_limit(120s)
  tab = open_game()
  draw(tab, triangle)
  expect tally(tab) == "Found 0 of 2 squares"

  // The square on the base has a side of base × height / (base + height), which is 2.867 m.
  play(tab, places([(-1433, -717), (1433, -717), (1433, 2150), (-1433, 2150)]))
  expect tally(tab) == "Found 1 of 2 squares"

  tab.click("Copy link")
  expect tab.copied() is some(link) and link.ends_with(tab.address())
  friend = open_blank_tab(browser: "friend")
  friend.visit(tab.address())
  expect tally(friend) == "Found 0 of 2 squares"
}

test "a drawn lake is kept, and can be tried with another formation" {
  tab = open_game()
  draw(tab, triangle)
  tab.click("Rectangle")
  expect tally(tab).ends_with("rectangles") and tab.attribute("Rectangle", "aria-pressed") == "true"
  tab.visit("/?lake=nursery")
  tab.click("Lakes")
  expect tab.texts(css(".cards small"))[9..] == ["Square · new"]
}

test "a lake that's too narrow for a square advertises none, and isn't complete" {
  tab = open_game()
  draw(tab, [(-4000, 0), (4000, 0), (4000, 800), (-4000, 800)])
  expect tally(tab) == "The page found no squares here. Can you?"
  expect tab.is_disabled("Hint") and not tab.is_visible("Next lake")
}

test "a stroke that makes no lake says why, and stopping leaves the game as it was" {
  tab = open_game()
  draw(tab, [(0, 0)])
  expect caption(tab) == "That's only a puddle. Draw a bigger loop."
  drag(tab, vector(-3000.0, 0.0), vector(3000.0, 500.0))
  expect caption(tab) == "That's too thin to hold any brine. Draw a wider loop."
  tab.press("1")
  tab.scroll_by(css("#water"), 0.0, -120.0)
  tab.click("Stop drawing")
  expect tab.address() == "/?lake=nursery" and eels_at(tab, start) == [0, 1, 2, 3]
}

test "a stroke that's interrupted makes no lake" {
  tab = open_game()
  tab.click("Draw a lake")
  for i, place in places(triangle) {
    if i == 0 { put_finger(tab, 1, place) } else { slide_finger(tab, 1, place) }
  }

  tab.cancel_touch()
  expect caption(tab) == "Draw a loop on the seabed, in one stroke or with the keys."
  carry(tab, vector(-3000.0, 0.0), vector(3000.0, 0.0))
  point_at(tab, vector(0.0, 3000.0))
  tab.press("escape")
  tab.pointer_up()
  expect tab.address() == "/?lake=nursery" and tally(tab) == "Found 0 of 1 square"
}

test "a palm that the browser rejects doesn't wipe out the stroke" {
  tab = open_game()
  tab.click("Draw a lake")
  carry(tab, vector(-2000.0, 1000.0), vector(2000.0, 1000.0))
  tab.finger_down(css("#water"), 20.0, 20.0)
  tab.cancel_touch()
  point_at(tab, vector(0.0, -1000.0))
  tab.pointer_up()
  expect tally(tab) == "Found 0 of 2 squares"
}
