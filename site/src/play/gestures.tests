// A round's gestures, against a plain model of which fingers hold the eels.
import ../geometry/coast { Coast }
import ../geometry/plane { vector }
import ../rules/formation { Eel }
import ./grip { Touch }
import ./round { Move, at_a_near_miss, put }

type FingerId = Int where 1 <= it <= 3
type Slide = Int where -8 <= it <= 8

// A finger that's off the water goes down, on an eel or between them. One that's on it acts.
type FingerStep = lands_or_lifts(FingerId, on: Eel?) | slides(FingerId, Slide) | takes_back

test "a gesture lasts until its last finger lifts, and a finger that's left drags afresh" (
  steps: List<FingerStep>,
) {
  set_time_limit(120s)
  var round = at_a_near_miss()
  coast = Coast.of(round.logbook.lake.shore)
  var on_water = Map<Int, Touch>(), holding = List<Int>(), was_pinch = false, before = copy round

  // This is what a new gesture would have done, since the last time that one of two fingers lifted.
  var afresh = copy round

  // Every run begins with two fingers down.
  opening: List<FingerStep> = [:lands_or_lifts(1, on: 2), :lands_or_lifts(2, on: none)]
  for step in opening + steps {
    match step {
      :lands_or_lifts(id, on) if not on_water.has(id) => {
        at = if on is some(eel) { round.school.corner(eel) } else { vector(300.0 * F64(id), 0.0) }
        on_water[id] = Touch { id, at, pixel: 10.0 }
        if holding.is_empty() {
          (before, afresh, was_pinch) = (copy round, copy round, false)
        }

        if holding.size == 1 { was_pinch = true }
        if holding.size < 2 { holding.push(id) }
        round.press(on_water[id])
        afresh.press(on_water[id])
      }
      :lands_or_lifts(id, _) => {
        (school, is_last) = (round.school, holding == [id])
        ending = round.lift(id)
        expect round.school == school and (is_last or ending is none)
        if is_last and was_pinch {
          is_found = round.verdict() is some(verdict) and verdict != :no_fit
          expect ending == if is_found { none } else { some(Move.let_go) }
        }

        if ending is some(move) { _ = round.play(coast, move) }
        _ = on_water.swap_remove(id)
        if holding.size == 2 and holding.find(id) is some(at) {
          put(edit afresh, copy afresh.school)
          afresh.press(on_water[holding[1 - at]])
        }

        holding.retain(it => it != id)
      }
      :slides(id, length) => {
        if not on_water.has(id) { continue }
        on_water[id].at += vector(30.0, 10.0) * F64(length)
        round.move(coast, on_water[id])
        afresh.move(coast, on_water[id])
      }
      :takes_back => {
        round.cancel_gesture()
        expect holding.is_empty() or round.school == before.school
        holding.clear()
      }
    }

    expect (round.grip is none) == holding.is_empty()
    expect holding.is_empty() or (round.logbook == before.logbook and round.school == afresh.school)
  }
}
