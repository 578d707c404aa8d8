import test_tabs { BrowserTab, role, wait }
import ../geometry/coast { Coast }
import ../geometry/loops { extent }
import ../geometry/plane { distance }
import ../lakes/place { Place }
import ../lakes/sketch { Sketch }
import ../lakes/voyage { Stop }
import ../play/school { School }
import ../player {
  answers, caption, carry, carry_to, color_at, drag, eels_at, figures, gaps, open_game,
  place_in_address, start, tally,
}
import ../samples { places, voyage_and_shapes }
import ../search/survey { survey }

with test_tabs

fn hold(tab: BrowserTab, key: Str, steps: Int) {
  if steps == 0 { return }
  tab.key_down(key)
  for _ in 1..steps { tab.key_repeat(key) }
  tab.key_up(key)
}

test "held keys slide, turn and resize the square" {
  set_time_limit(120s)
  tab = open_game()
  hold(tab, "d", 10)
  hold(tab, "w", 10)
  hold(tab, "right", 5)
  hold(tab, "up", 5)
  moved = start.map(it => it.rotate(heading(0.2)) * 1.02.powi(10) + vector(300.0, -300.0))
  expect eels_at(tab, moved) == [0, 1, 2, 3]
  for (key, steps) in [("a", 10), ("s", 10), ("left", 5), ("down", 5)] { hold(tab, key, steps) }
  expect eels_at(tab, start) == [0, 1, 2, 3]
}

test "the arrows walk each of two pinned eels along the shore" {
  set_time_limit(120s)
  tab = open_game()
  coast = Coast.of(Stop.nursery.lake().shore)
  coral = coast.nearest(start[0])
  fern = coast.nearest(start[1] + coral.point - start[0])
  tab.press("1")
  tab.press("2")
  hold(tab, "right", 10)
  hold(tab, "up", 5)
  hold(tab, "right", 5)
  ends = [coast.at(coral.milepost - 300.0).point, coast.at(fern.milepost + 900.0).point]
  expect eels_at(tab, ends) == [0, 1]
}

test "a key can make a find, and the next keys can leave it" {
  set_time_limit(120s)
  tab = open_game()
  square = answers(Stop.nursery.lake())[0]
  shift = vector(0.0, 600.0)
  carry_to(tab, square[0] + shift, square[2] + shift)
  tab.pointer_up()
  for _ in 0..10 {
    if tally(tab) == "Found 0 of 1 square" { tab.press("up") }
  }

  expect caption(tab) == "You found a square! That completes the lake."
  hold(tab, "up", 10)
  expect eels_at(tab, square.map(it => it - shift)) == [0, 1, 2, 3]
  expect tally(tab) == "Found 1 of 1 square"
}

test "keys leave the eels alone during a drag, and while the help is open" {
  tab = open_game()
  carry(tab, vector(0.0, 0.0), vector(500.0, 0.0))
  tab.press("1")
  tab.pointer_up()
  tab.click("How to play")
  expect tab.has_text(role(:dialog), "Turn clockwise")
  tab.press("r")
  tab.press("escape")
  expect not tab.is_visible(role(:dialog))
  expect eels_at(tab, start.map(it => it + vector(500.0, 0.0))) == [0, 1, 2, 3]
}

test "holding H a little too long doesn't give the fit away" {
  tab = open_game()
  hold(tab, "h", 2)
  expect caption(tab).starts_with("A lantern marks one corner.")
}

test "a held key goes on only if it slides, turns or resizes" {
  set_time_limit(180s)
  command = each(commands())
  tab = open_game()
  tab.key_down(command.keys)
  once = tab.screen()
  tab.key_repeat(command.keys)
  expect (tab.screen() != once) == (command.id is :arrow(_, _) | :turn(_) | :grow(_))
}

test "a lake can be drawn with the keyboard alone" {
  set_time_limit(120s)
  tab = open_game()
  tab.press_in("Draw a lake", "enter")

  // This is a right triangle, which has two squares.
  for way in ["right", "down"] {
    tab.press("c")
    hold(tab, way, 10)
  }

  wait(1s)
  expect color_at(tab, "#water", vector(2000.0, 1000.0)).a == 255
  tab.press("c")
  tab.press("f")
  expect tally(tab) == "Found 0 of 2 squares"
}

test "a box that runs a little past its start makes a lake" {
  set_time_limit(120s)
  (across, down, width) = each((8, 8, 8600.0), (6, 10, 5160.0))
  tab = open_game()
  tab.click("Draw a lake")
  tab.press("c")
  for (way, steps) in [("right", across), ("down", down), ("left", across), ("up", down)] {
    hold(tab, way, steps)
    tab.press("c")
  }

  hold(tab, "right", 2)
  tab.press("f")
  expect caption(tab).starts_with("Get all four eels onto the shore.")
  points = Coast.of(place_in_address(tab).lake().shore).points
  expect extent(points.map(it => vector(it.x, 0.0))).is_near(width, 50.0)
  expect extent(points.map(it => vector(0.0, it.y))).is_near(8600.0, 50.0)
}

test "an L that runs on round its first corner makes the same lake as ever, with the same link" {
  set_time_limit(120s)
  tab = open_game()
  tab.click("Draw a lake")
  tab.press("c")
  for (way, steps) in [
    ("right", 12), ("down", 4), ("left", 7), ("down", 6), ("left", 5), ("up", 10), ("right", 12),
    ("down", 2),
  ] {
    hold(tab, way, steps)
    tab.press("c")
  }

  tab.press("f")
  expect tab.is_visible("Drowsy Hollow") and tally(tab) == "Found 0 of 5 squares"
  expect figures(tab) == [74, 19, 162, 59]
  expect tab.address().starts_with("/?lake=drawn.square.SAMTBYkEyAWJBn0F")
}

test "the keys are listed in a narrow window too" {
  tab = open_game()
  tab.resize(480, 800)
  tab.click("How to play")
  expect tab.has_text(role(:dialog), "Turn clockwise")
}

test "the keys make the same lake as a stroke through the same corners" {
  set_time_limit(180s)
  corners: List<(Int, Int)> = each(
    [(-6, -3), (5, -4), (2, 0), (6, 5), (-4, 4)],
    [(-3, -2), (8, 5), (8, -5), (-3, 2)],
    [(0, 0), (25, 1), (24, -12)],
  )

  tab = open_game()
  tab.press_in("Draw a lake", "enter")
  var at = (0, 0)
  for (x, y) in corners {
    hold(tab, if x < at.0 { "left" } else { "right" }, (x - at.0).abs())
    hold(tab, if y < at.1 { "up" } else { "down" }, (y - at.1).abs())
    tab.press("c")
    at = (x, y)
  }

  tab.press("f")
  sketch = Sketch.from_stroke(places(corners).map(it => it * 200.0))
  expect tab.address() == "/?lake={Place.drawn(sketch, :square).code()}"
}

// Makes whichever move brings the eels nearest, until none helps.
fn steer(edit school: School, moved: fn(School) -> List<School?>, miss: fn(School) -> F64) {
  while moved(school).filter_map(it => it).min_by(miss) is some(next)
      and miss(next) < miss(school) {
    school = next
  }
}

test "the keys' steps are fine enough to reach every fit of the voyage, and of some shapes" {
  chart = survey(each(voyage_and_shapes()))
  (formation, coast) = (chart.lake.formation, Coast.of(chart.lake.shore))
  turns = [heading(step_angle), heading(-step_angle)]
  growths = [vector(step_growth, 0.0), vector(1.0 / step_growth, 0.0)]
  slides = places([(1, 0), (0, 1), (-1, 0), (0, -1)]).map(way => way * step_length)
  for entry in chart.entries {
    goal = School { formation, pose: entry.pose }.placement()
    var school = School(formation)
    steer(
      edit school,
      it => turns.map(twist => it.twisted(coast, twist)),
      it => distance(it.placement().step.normalize_or_zero(), goal.step.normalize_or_zero()),
    )

    steer(
      edit school,
      it => growths.map(twist => it.twisted(coast, twist)),
      it => distance(it.placement().step, goal.step),
    )

    steer(
      edit school,
      it => slides.map(shift => it.nudged(coast, shift)),
      it => distance(it.placement().middle, goal.middle),
    )

    expect chart.lake.fits(school.pose)
  }
}
