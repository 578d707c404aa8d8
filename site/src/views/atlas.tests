import test_tabs { BrowserTab, css, role }
import ../lakes/place { Place }
import ../lakes/voyage { Stop }
import ../player { answers, open_game, play, tally }

with test_tabs

fn cards(tab: BrowserTab) -> List<Text> { tab.texts(css(".cards small")) }

test "the atlas shows how far each lake has got, and opens one" {
  set_time_limit(120s)
  tab = open_game()
  play(tab, answers(Stop.nursery.lake())[0])
  tab.click("Lakes")
  tab.click(css(".cards a", showing: "The Sisters"))
  expect not tab.is_visible(role(:dialog)) and tally(tab) == "Found 0 of 3 squares"
  play(tab, answers(Stop.sisters.lake())[1])
  tab.click("Lakes")
  expect cards(tab)[..4]
    == ["Square · complete", "Square · new", "Square · 1 found", "Rectangle · new"]

  // The thumbnails give away no fit that hasn't been found.
  expect tab.count(css(".cards .find")) == 2
}

test "a lake is reset only after a yes" {
  set_time_limit(120s)
  tab = open_game()
  play(tab, answers(Stop.nursery.lake())[0])
  tab.click("Lakes")
  tab.click("Reset The Nursery")
  tab.click("Cancel")
  expect cards(tab)[0] == "Square · complete"
  tab.click("Reset The Nursery")
  tab.click("Reset")
  tab.click("Close")
  expect tally(tab) == "Found 0 of 1 square"
  tab.reload()
  expect tally(tab) == "Found 0 of 1 square"
}

test "a wild lake advertises what its survey found, and is listed once it has a find" {
  set_time_limit(120s)
  tab = open_game()
  tab.click("Lakes")
  tab.click("Kite")
  place = Place.from_code(tab.address().strip_prefix("/?lake=") else "") else panic("no lake")
  kites = answers(place.lake())
  play(tab, kites[0], formation: :kite)
  expect tally(tab) == "Found 1 of {kites.size} kites"
  tab.click("Lakes")
  expect cards(tab)[9..] == ["Kite · 1 found"]
  tab.click("Remove {place.title()}")
  tab.click("Remove")
  expect cards(tab).size == 9
}
