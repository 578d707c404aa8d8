import test_tabs { BrowserTab, css, wait }
import ../geometry/placement { Placement }
import ../geometry/plane { vector }
import ../lakes/voyage { Stop }
import ../player {
  answers, caption, carry, eels_at, open_game, play, point_at, save_finds, start, tally,
}
import ../rules/formation { Pose }
import ../search/survey { survey }

with test_tabs

fn title(tab: BrowserTab) -> List<Text> { tab.texts(css(".tally hgroup > *")) }

test "finishing a lake offers the next, and Back returns to the finished one" {
  tab = open_game()
  expect title(tab) == ["Lake 1 of 9", "The Nursery"] and not tab.is_visible("Next lake")
  play(tab, answers(Stop.nursery.lake())[0])
  tab.click("Next lake")
  expect title(tab) == ["Lake 2 of 9", "Mussel Bank"] and tab.address() == "/?lake=mussels"
  expect tally(tab) == "Found 0 of 1 square" and eels_at(tab, start) == [0, 1, 2, 3]
  expect tab.texts(css(".limits dd"))[0] == "20 cm of the shore"
  tab.back()
  expect title(tab)[1] == "The Nursery" and tally(tab) == "Found 1 of 1 square"
}

test "a later visit goes on with the last lake and its finds" {
  set_time_limit(120s)
  tab = open_game("/?lake=slipper")
  rectangles = answers(Stop.slipper.lake())
  play(tab, rectangles[2], formation: :rectangle)
  expect caption(tab) == "You found a rectangle! 3 more to go."
  tab.visit("/")
  expect title(tab)[1] == "Lost Slipper" and tally(tab) == "Found 1 of 4 rectangles"
  play(tab, rectangles[2][2..] + rectangles[2][..2], formation: :rectangle)
  expect caption(tab).starts_with("You've already found this rectangle.")
}

test "two tabs on one lake share their finds" {
  set_time_limit(120s)
  (one, other) = (open_game("/?lake=sisters"), open_game("/?lake=sisters"))
  squares = answers(Stop.sisters.lake())
  play(one, squares[0])
  play(other, squares[1])
  expect tally(one) == "Found 2 of 3 squares" and tally(other) == "Found 2 of 3 squares"
}

test "opening another lake in another tab doesn't take away the news of a find" {
  tab = open_game()
  play(tab, answers(Stop.nursery.lake())[0])
  _ = open_game("/?lake=kraken")
  expect caption(tab) == "You found a square! That completes the lake."
}

test "a damaged link says so, and opens a lake that works" {
  tab = open_game("/?lake=wild.squ")
  expect tab.has_text(css(".toast"), "That link doesn't lead to a lake.")
  expect title(tab)[1] == "The Nursery" and tab.address() == "/?lake=nursery"
}

test "a find counts even when it can't be saved" {
  tab = open_game()
  tab.set_storage_full(true)
  play(tab, answers(Stop.nursery.lake())[0])
  expect tally(tab) == "Found 1 of 1 square"
}

test "a drag doesn't carry over to another lake" {
  tab = open_game()
  play(tab, answers(Stop.nursery.lake())[0])
  tab.click("Next lake")
  carry(tab, vector(0.0, 0.0), vector(900.0, 0.0))
  tab.back()
  point_at(tab, vector(1200.0, 0.0))
  tab.pointer_up()
  expect eels_at(tab, start) == [0, 1, 2, 3]
}

test "a saved find that doesn't fit isn't counted, drawn or called complete" {
  tab = open_game()
  save_finds(tab, :stop(:nursery), [Pose { x: 0, y: 0, step_x: 1500, step_y: 0 }])
  tab.reload()
  expect tally(tab) == "Found 0 of 1 square" and not tab.is_visible("Next lake")
  tab.click("Lakes")
  wait(1s)
  expect tab.texts(css(".cards small"))[0] == "Square · new" and tab.count(css(".cards .find")) == 0
}

test "after the last lake of the voyage comes a wild one" {
  tab = open_game("/?lake=kraken")
  save_finds(tab, :stop(:kraken), survey(Stop.kraken.lake()).entries.map(it => it.pose))
  expect tally(tab) == "Found 7 of 7 squares"
  tab.click("Next lake")
  expect title(tab)[0] == "The open sea" and tally(tab).starts_with("Found 0 of ")
}

test "a kite that isn't on the chart raises the total, and is still there after a reload" {
  set_time_limit(120s)
  tab = open_game("/?lake=manta")
  save_finds(tab, :stop(:manta), survey(Stop.manta.lake()).entries.map(it => it.pose))
  expect tally(tab) == "Found 6 of 6 kites"
  kite = Placement.of(Pose { x: -882, y: -1043, step_x: 272, step_y: 1011 }).corners(:kite)
  play(tab, kite, formation: :kite)
  expect caption(tab)
    == "You found a kite that wasn't on the chart! That's one more than the lake promised."
  tab.reload()
  expect tally(tab) == "Found 7 of 7 kites"
  play(tab, kite, formation: :kite)
  expect caption(tab).starts_with("You've already found") and tally(tab) == "Found 7 of 7 kites"
}

test "a find that was saved before fits had to be 210 cm apart still counts" {
  tab = open_game("/?lake=manta")
  loose = Pose { x: -901, y: 43, step_x: 1034, step_y: 997 }
  save_finds(tab, :stop(:manta), survey(Stop.manta.lake()).entries.map(it => it.pose) + [loose])
  expect tally(tab) == "Found 7 of 7 kites"
  tab.reload()
  expect tally(tab) == "Found 7 of 7 kites"
}
