import test_tabs { css, role }
import ../lakes/place { Place }
import ../lakes/voyage { Stop }
import ../player { answers, cards, eels_at, open_game, place_in_address, play, save_finds, tally }
import ../rules/formation { Pose }

with test_tabs

test "the atlas shows how far each lake has got, and opens one" {
  set_time_limit(120s)
  tab = open_game()
  play(tab, answers(Stop.nursery.lake())[0])
  tab.click("Lakes")
  tab.click(css(".cards a", showing: "The Sisters"))
  expect not tab.is_visible(role(:dialog)) and tally(tab) == "Found 0 of 3 squares"
  play(tab, answers(Stop.sisters.lake())[1])
  tab.click("Lakes")
  expect cards(tab)[..4]
    == ["Square · complete", "Square · new", "Square · 1 found", "Rectangle · new"]

  // The thumbnails give away no fit that hasn't been found.
  expect tab.count(css(".cards .find")) == 2
}

test "a lake is reset only after a yes" {
  set_time_limit(120s)
  tab = open_game()
  play(tab, answers(Stop.nursery.lake())[0])
  tab.click("Lakes")
  tab.click("Reset The Nursery")
  tab.click("Cancel")
  expect cards(tab)[0] == "Square · complete"
  tab.click("Reset The Nursery")
  tab.click("Reset")
  tab.click("Close")
  expect tally(tab) == "Found 0 of 1 square"
  tab.reload()
  expect tally(tab) == "Found 0 of 1 square"
}

test "a wild lake advertises what its survey found, and is listed once it has a find" {
  set_time_limit(120s)
  tab = open_game()
  tab.click("Lakes")
  tab.click("Kite")
  place = place_in_address(tab)
  kites = answers(place.lake())
  play(tab, kites[0], formation: :kite)
  expect tally(tab) == "Found 1 of {kites.size} kites"
  tab.click("Lakes")
  expect cards(tab)[9..] == ["Kite · 1 found"]
  tab.click("Remove {place.title()}")
  tab.click("Remove")
  expect cards(tab).size == 9
}

test "a lake is called complete only if its saved finds make it so, whatever the save says" {
  set_time_limit(120s)
  (place, card) = each((Place.stop(:sisters), 2), (Place.wild(3, :square), 9))
  squares = place.chart().entries.map(it => it.pose)
  tab = open_game()
  tab.click("Lakes")
  save_finds(tab, place, squares)
  expect cards(tab)[card] == "Square · complete" and tab.count(css(".cards .complete")) == 1

  // One square is saved twice, in place of another.
  save_finds(tab, place, squares[1..] + [squares[1]])
  expect cards(tab)[card] == "Square · {squares.size - 1} found"
  expect tab.count(css(".cards .complete")) == 0
}

test "a thumbnail draws a find on its corners" {
  tab = open_game()
  save_finds(tab, :stop(:manta), [Pose { x: -1108, y: -273, step_x: 917, step_y: 876 }])
  tab.click("Lakes")
  expect tab.attribute(css(".cards .find"), "points")
    == "-2942,-2025 -273,-2983 1643,2355 -3777,685"
}

test "resetting another lake leaves the open one as it is" {
  set_time_limit(120s)
  tab = open_game()
  save_finds(tab, :stop(:mussels), Place.stop(:mussels).chart().entries.map(it => it.pose))
  play(tab, answers(Stop.nursery.lake())[0])
  tab.click("Lakes")
  expect cards(tab)[..2] == ["Square · complete", "Square · complete"]
  tab.click("Reset Mussel Bank")
  tab.click("Reset")
  expect cards(tab)[..2] == ["Square · complete", "Square · new"]
  tab.click("Close")
  expect eels_at(tab, answers(Stop.nursery.lake())[0]) == [0, 1, 2, 3]
}
