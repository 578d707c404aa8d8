import test_tabs { BrowserTab, css, wait }
import ../geometry/plane { vector }
import ../lakes/voyage { Stop }
import ../player { answers, caption, carry, drag, gaps, open_game, play, save_finds }
import ../samples { places }
import ../state/keys { commands }

with test_tabs

const news = "You found a square! That completes the lake."

test "a held key doesn't wipe out the news of a find, until three seconds have passed" {
  set_time_limit(120s)
  tab = open_game()
  play(tab, [vector(3157.0, 1271.0), vector(-407.0, 3665.0), vector(-2801.0, 101.0)])
  tab.key_down("left")
  for step in 2..=11 {
    tab.key_repeat("left")
    expect (caption(tab) == news) == (step >= 6)
  }

  tab.key_up("left")
  expect gaps(tab) == ["29 cm away", "resting, 13 cm", "resting, 25 cm", "resting, 20 cm"]
  wait(4s)
  expect caption(tab).starts_with("Get all four eels onto the shore.")
}

test "the wheel doesn't wipe out the news of a find, but Regroup does" {
  set_time_limit(120s)
  tab = open_game()
  play(tab, [vector(1962.0, 1154.0), vector(-890.0, 3070.0), vector(-2806.0, 218.0)])
  expect gaps(tab) == ["60 cm away", "60 cm away", "50 cm away", "37 cm away"]
  for notch in 1..=4 {
    tab.scroll_by(css("#water"), 0.0, -120.0)
    expect (caption(tab) == news) == (notch >= 3)
  }

  expect gaps(tab) == ["resting, 16 cm", "resting, 16 cm", "resting, 14 cm", "resting, 11 cm"]
  tab.click("Regroup")
  expect caption(tab).starts_with("Get all four eels onto the shore.")
}

test "a find's words stay while the eels are left alone, and after three seconds a key ends them" {
  set_time_limit(120s)
  tab = open_game()
  play(tab, places([(2557, 1271), (-1007, 3665), (-3401, 101), (163, -2293)]))
  wait(5s)
  expect caption(tab) == news and tab.count(css(".caption.cheer")) == 1
  tab.press("left")
  expect caption(tab).starts_with("You've already found this square.")
  expect tab.count(css(".caption.cheer")) == 0
}

fn is_cheering(tab: BrowserTab, left: Int) -> Bool {
  caption(tab) == "You found a square! {left} more to go." and tab.count(css(".caption.cheer")) == 1
}

// The Kraken, just after a find and one step of a key.
fn kraken_with_news() -> BrowserTab {
  tab = open_game("/?lake=kraken")
  play(tab, answers(Stop.kraken.lake())[0])
  tab.press("left")
  expect is_cheering(tab, 6)
  tab
}

test "the news outlasts every key and roll that slides, turns or resizes, and a tap on the water" {
  set_time_limit(120s)
  tab = kraken_with_news()
  for command in commands().filter(it => it.id is :arrow(_, _) | :turn(_) | :grow(_)) {
    before = gaps(tab)
    tab.press(command.keys)
    expect gaps(tab) != before and is_cheering(tab, 6)
  }

  for (x, y) in [(120.0, 0.0), (0.0, 120.0), (0.0, 120.0), (0.0, 120.0)] {
    tab.scroll_by(css("#water"), x, y)
    expect is_cheering(tab, 6)
  }

  drag(tab, vector(4000.0, 4000.0), vector(4000.0, 4000.0))
  expect is_cheering(tab, 6)
}

test "a newer find has three seconds of its own, and then the page says where the eels are" {
  set_time_limit(120s)
  tab = kraken_with_news()
  wait(2s)
  play(tab, answers(Stop.kraken.lake())[1])
  tab.press("left")
  wait(2.5s)
  expect is_cheering(tab, 5)
  wait(0.6s)
  expect caption(tab).starts_with("You've already found") and tab.count(css(".caption.cheer")) == 0
}

type Interruption = regroup | pin | hint | drag | another_lake | reset_in_another_tab | drawing

test "anything else that changes the words does so at once, and a key doesn't bring the news back" {
  set_time_limit(300s)
  tab = kraken_with_news()

  // The eels leave the square, or a key would find it again after the reset.
  for _ in 0..3 { tab.press("left") }
  expect is_cheering(tab, 6)
  match each(Interruption.all) {
    :regroup => tab.press("r")
    :pin => tab.press("1")
    :hint => tab.press("h")
    :drag => carry(tab, vector(4000.0, 4000.0), vector(3000.0, 4000.0))
    :another_lake => {
      tab.click("Lakes")
      tab.click(css(".cards a", showing: "Mussel Bank"))
    }
    :reset_in_another_tab => save_finds(tab, :stop(:kraken), [])
    :drawing => tab.click("Draw a lake")
  }

  for _ in 0..2 {
    expect not caption(tab).starts_with("You found") and tab.count(css(".caption.cheer")) == 0
    tab.press("left")
  }
}
