import ../geometry/coast { Coast }
import ../geometry/plane { vector }
import ../lakes/journal { Journal }
import ../lakes/place { Place }
import ../samples { canal, upright_square }
import ./attempt { attempt }
import ./grip { Touch }
import ./round { Round }

test "a find that wasn't advertised is announced as such, and the rest are counted" {
  var logbook = Logbook(canal(), [upright_square(-2000), upright_square(2000)])
  verdict = logbook.restore(upright_square(0))
  expect advice(logbook, School(:square), verdict, none, none)
    == "You found a square that wasn't on the chart! 2 more to go."
}

test "a repeat is already found up to 60 cm from the find, and too like it beyond that" {
  found = "You've already found this square. It counts once, whichever eel takes which corner."
  too_like = "That's too like a square you've already found to count again."
  (pose, words) = each(
    (upright_square(600), found),
    (upright_square(601), too_like),
    (upright_square(2100), too_like),
    // This one is 61 cm away, though it settles to within 60.
    (upright_square(595, y: 140), too_like),
  )

  var logbook = Logbook(canal(), [upright_square(0)])
  _ = attempt(edit logbook, upright_square(0))
  verdict = attempt(edit logbook, pose)
  expect advice(logbook, School { formation: :square, pose }, verdict, none, none) == words
}

// Squares at different berths are at least a meter apart, so each is a find of its own.
type Berth = Int where -3 <= it <= 3

test "a find is said to complete the lake just if it wasn't complete before, and is now" (
  advertised: [Berth],
  finds: [Berth],
) {
  var logbook = Logbook(canal(), advertised.map(berth => upright_square(1000 * berth)))

  // The advertised squares come round again, so every run finishes its lake and goes on past that.
  for berth in finds + advertised + [-3, 3] {
    was_complete = logbook.is_complete()
    school = School { formation: :square, pose: upright_square(1000 * berth) }
    verdict = logbook.restore(school.pose)
    words = advice(logbook, school, verdict, none, none)
    expect words.ends_with("That completes the lake.")
      == (logbook.is_complete() and not was_complete)
    expect words.ends_with("That's one more than the lake promised.")
      == (was_complete and verdict is :uncharted(_))
  }
}

type Step =
  | press_water
  | press_eel
  | drag_away
  | drag_back
  | lift
  | escape
  | hint
  | regroup
  | reset_in_another_tab

fn take_step(edit round: Round, step: Step) {
  coast = Coast.of(round.logbook.lake.shore)
  water = Touch { id: 1, at: vector(0.0, 0.0), pixel: 10.0 }
  match step {
    :press_water => round.press(water)
    :press_eel => round.press(Touch { ..water, at: round.school.corner(1) })
    :drag_away => round.move(coast, Touch { ..water, at: vector(900.0, 0.0) })
    :drag_back => round.move(coast, water)
    :lift => if round.lift(1) is some(move) { _ = round.play(coast, move) }
    :escape => round.cancel_gesture()
    :hint => round.ask_for_hint()
    :regroup => _ = round.play(coast, :regroup)
    :reset_in_another_tab => round.reread(Journal {})
  }
}

test "whatever has happened, the advice is true of where the eels are" (steps: List<Step>) {
  set_time_limit(120s)

  // The eels begin on a fit in this lake, so most short sessions come across one.
  var round = Round(Place.wild(2799, :square), Journal {})
  for step in steps {
    take_step(edit round, step)
    words = advice(round.logbook, round.school, round.verdict(), round.hint(), round.grip)
    fits = round.logbook.lake.fits(round.school.pose)
    expect not (fits and words.contains("onto the shore"))
    expect fits or not (words.starts_with("You") or words.starts_with("All four"))

    // A player who does as it says is told of a find, new or old.
    var obeyed = copy round
    if words.contains("Tap the water") { take_step(edit obeyed, :press_water) }
    if words.contains("Tap the water") or words.contains("Let go!") {
      take_step(edit obeyed, :lift)
      expect obeyed.verdict() is some(verdict) and verdict != :no_fit
    }
  }
}
