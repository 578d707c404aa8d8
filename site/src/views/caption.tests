import test_tabs { BrowserTab, css, wait }
import ../geometry/plane { vector }
import ../player { caption, gaps, open_game, play }

with test_tabs

const news = "You found a square! That completes the lake."

test "a held key doesn't wipe out the news of a find, until three seconds have passed" {
  set_time_limit(120s)
  tab = open_game()
  play(tab, [vector(3157.0, 1271.0), vector(-407.0, 3665.0), vector(-2801.0, 101.0)])
  tab.key_down("left")
  for step in 2..=11 {
    tab.key_repeat("left")
    expect (caption(tab) == news) == (step >= 6)
  }

  tab.key_up("left")
  expect gaps(tab) == ["29 cm away", "resting, 13 cm", "resting, 25 cm", "resting, 20 cm"]
  wait(4s)
  expect caption(tab).starts_with("Get all four eels onto the shore.")
}

test "the wheel doesn't wipe out the news of a find, but Regroup does" {
  set_time_limit(120s)
  tab = open_game()
  play(tab, [vector(1962.0, 1154.0), vector(-890.0, 3070.0), vector(-2806.0, 218.0)])
  expect gaps(tab) == ["60 cm away", "60 cm away", "50 cm away", "37 cm away"]
  for notch in 1..=4 {
    tab.scroll_by(css("#water"), 0.0, -120.0)
    expect (caption(tab) == news) == (notch >= 3)
  }

  expect gaps(tab) == ["resting, 16 cm", "resting, 16 cm", "resting, 14 cm", "resting, 11 cm"]
  tab.click("Regroup")
  expect caption(tab).starts_with("Get all four eels onto the shore.")
}
