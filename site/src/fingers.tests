// Fingers on the page: pinches, and fingers that come and go.
import test_tabs { css }
import ./geometry/plane { vector }
import ./player {
  caption, carry, eels_at, figures, open_game, open_on_touch_screen, point_at, put_finger,
  slide_finger, start, tally,
}

with test_tabs

test "a pinch resizes the square, and an interrupted one is taken back" {
  tab = open_game()
  put_finger(tab, 1, vector(-500.0, 0.0))
  put_finger(tab, 2, vector(500.0, 0.0))
  slide_finger(tab, 1, vector(-1000.0, 0.0))
  slide_finger(tab, 2, vector(1000.0, 0.0))
  expect eels_at(tab, start.map(it => it * 2.0)) == [0, 1, 2, 3]
  tab.cancel_touch()
  expect eels_at(tab, start) == [0, 1, 2, 3]
}

test "taking back what's left of a pinch undoes the pinch too" {
  set_time_limit(120s)
  tab = open_on_touch_screen("/")
  for (finger, eel) in [(1, 0), (2, 2)] { put_finger(tab, finger, start[eel]) }
  slide_finger(tab, 2, vector(2000.0, 2000.0))
  tab.finger_up(finger: 2)
  slide_finger(tab, 1, vector(-2000.0, -2000.0))
  expect eels_at(tab, [vector(-2000.0, -2000.0), vector(2000.0, 2000.0)]) == [0, 2]
  tab.cancel_touch()
  expect eels_at(tab, start) == [0, 1, 2, 3]
}

test "a third finger stays ignored after one of the two lifts, and doesn't hold the eels" {
  set_time_limit(120s)
  tab = open_on_touch_screen("/?lake=kraken", size: (390, 800))
  put_finger(tab, 1, start[0])
  put_finger(tab, 2, start[2])
  slide_finger(tab, 1, vector(3014.0, -2964.0))
  slide_finger(tab, 2, vector(158.0, -1436.0))
  expect figures(tab) == [16, 15, 19, 13]
  put_finger(tab, 3, vector(-4000.0, 4000.0))
  tab.finger_up(finger: 1)
  slide_finger(tab, 3, vector(-3000.0, 3000.0))
  expect figures(tab) == [16, 15, 19, 13] and tally(tab) == "Found 0 of 7 squares"
  tab.finger_up(finger: 2)
  expect caption(tab) == "You found a square! 6 more to go."
}

test "a finger that lifts behind a dialog doesn't go on holding the eels" {
  set_time_limit(120s)
  tab = open_on_touch_screen("/")
  put_finger(tab, 1, vector(0.0, 0.0))
  slide_finger(tab, 1, vector(500.0, 0.0))
  tab.press_in("How to play", "enter")
  tab.finger_up()
  tab.press_in("Close", "enter")
  tab.click("Regroup")
  expect eels_at(tab, start) == [0, 1, 2, 3]
}

type Stray = moves | lifts | is_canceled

test "a finger that has no part in a drag or a stroke can't change how it ends" {
  set_time_limit(120s)
  (is_drawing, stray) = (each(false, true), each(Stray.all))
  tab = open_game()

  // Escape ends the finger's own gesture, and leaves it lying on the water.
  tab.finger_down(css("#water"), 20.0, 20.0)
  tab.press("escape")
  if is_drawing { tab.press_in("Draw a lake", "enter") }
  carry(tab, vector(-2500.0, 1000.0), vector(1500.0, 1000.0))
  match stray {
    :moves => tab.finger_move(css("#water"), 200.0, 40.0)
    :lifts => tab.finger_up()
    :is_canceled => tab.cancel_touch()
  }

  point_at(tab, vector(-500.0, -1000.0))
  tab.pointer_up()
  if is_drawing {
    expect tally(tab) == "Found 0 of 2 squares"
  } else {
    expect eels_at(tab, start.map(it => it + vector(2000.0, -2000.0))) == [0, 1, 2, 3]
  }
}
