import ../geometry/plane { distance, vector }
import ../lakes/voyage { Stop }
import ../samples { canal, dart, wedge }
import ./school { School }

test "a square's tracks are the shore turned by a quarter, and by an eighth at √2 times the size" {
  [far, near] = tracks_from(canal(), Pin { eel: 0, at: vector(0.0, -1000.0) }, 1) else panic("two")
  expect (far.eel, near.eel) == (2, 3)
  expect near.path.map(it => (it.x, it.y))
    == [(0.0, -5000.0), (0.0, 3000.0), (-2000.0, 3000.0), (-2000.0, -5000.0)]
  expect far.path.map(it => (it.x, it.y))
    == [(-4000.0, -5000.0), (4000.0, 3000.0), (2000.0, 5000.0), (-6000.0, -3000.0)]
}

test "the anchor's own spot isn't a landfall, since the square has no size there" {
  near = tracks_from(canal(), Pin { eel: 0, at: vector(0.0, -1000.0) }, 1)[1]
  expect near.landfalls.map(it => (it.x, it.y)).sorted()
    == [(-2000.0, -1000.0), (-2000.0, 1000.0), (0.0, 1000.0)]
}

test "the free eels ride their tracks" (stop: Stop, anchor: Eel, slider: Eel, milepost: u16) {
  lake = Lake { ..stop.lake(), formation: each(stop.formation, wedge(), dart()) }
  coast = Coast.of(lake.shore)
  one = School(lake.formation).toggling_pin(coast, anchor) else panic("it wasn't pinned")
  two = one.toggling_pin(coast, slider) else panic("it wasn't pinned")
  :two(pin, _) = two.pins else return
  moved = two.pulled(coast, slider, coast.at(F64(milepost)).point) else return
  for track in tracks_from(lake, pin, slider) {
    expect Coast(track.path).gap(moved.corner(track.eel)) < 5.0
  }
}
