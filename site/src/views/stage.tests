import test_tabs { wait }
import ../geometry/coast { Coast }
import ../geometry/plane { vector }
import ../lakes/voyage { Stop }
import ../player { color_at, open_game }

with test_tabs

test "the pale band is as wide as the reach, on any screen" {
  tab = open_game()
  (width, height) = each((1280, 800), (700, 1000))
  tab.resize(width, height)
  wait(1s)
  coast = Coast.of(Stop.nursery.lake().shore)
  for milepost in [1000.0, 9000.0, 20_000.0] {
    landing = coast.at(milepost)
    inward = landing.direction.perpendicular()
    inside = color_at(tab, "#seabed", landing.point + inward * 225.0)
    outside = color_at(tab, "#seabed", landing.point + inward * 275.0)
    expect inside.r > outside.r + 25
  }
}

test "each eel's head is drawn on its corner, in its own color" {
  tab = open_game()
  wait(1s)
  corners = [(-900.0, -1300.0), (1300.0, -900.0), (900.0, 1300.0), (-1300.0, 900.0)]
  colors = corners.map(((x, y)) => color_at(tab, "#water", vector(x, y)))
  expect colors.map(it => (it.r, it.g, it.b))
    == [(255, 143, 122), (183, 242, 107), (108, 200, 255), (215, 162, 255)]
}
