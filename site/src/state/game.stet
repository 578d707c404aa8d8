// The lake that's being played, and the eels on it.
import ../geometry/coast { Coast }
import ../geometry/plane { Vector }
import ../lakes/place { Place }
import ../play/attempt { attempt }
import ../play/grip { Grip, Touch }
import ../play/hint { Hint, first_hint }
import ../play/school { Pin, School }
import ../play/tracks { Track, tracks_from }
import ../rules/formation { Eel }
import ../rules/logbook { Logbook, Verdict }
import ../rules/naming { naming_like }
import ../search/survey { survey }
import ./chimes
import ./saves
import ./travel

pub var place = travel.destination
pub var logbook = logbook_of(@place)
pub var school = School(@logbook.lake.formation)

pub live coast = Coast.of(@logbook.lake.shore)

pub live gaps =
  @school.formation.corners(@school.pose).map(it => @logbook.lake.shore.gap_in_centimeters(it))

pub live resting = @gaps.map(gap => gap <= @logbook.lake.reach)

// The tracks depend on the anchor and on which eel slides, but not on where that eel has got to.
live hinge: (Pin, Eel)? = if @school.pins is :two(anchor, slider) {
  (anchor, slider.eel)
} else {
  none
}

pub live tracks = if @hinge is some((anchor, slider)) {
  tracks_from(@logbook.lake, anchor, slider)
} else {
  List<Track>()
}

// The verdict on where the eels were last left. It lasts until they move again.
pub var verdict = Verdict.no_fit

pub var grip: Grip? = none

// A hint goes out once its fit has been found.
var latest_hint: Hint? = none

pub live hint = if @latest_hint is some(it) and not @logbook.has_found(it.pose) {
  @latest_hint
} else {
  none
}

pub live can_hint = @hint?.shows_both != true and @logbook.found_count() < @logbook.entries.size

task follow_address {
  restart on travel.destination

  if travel.destination != @place { open(travel.destination) }
}

task follow_other_tabs {
  restart on saves.outside_changes

  if saves.outside_changes > 0 {
    @logbook = logbook_of(@place)
    @verdict = :no_fit
  }
}

fn logbook_of(lake: Place) -> Logbook {
  var charted = survey(lake.lake())
  saves.journal.restore(lake, edit charted)
  charted
}

fn open(next: Place) {
  @place = next
  @logbook = logbook_of(next)
  @school = School(@logbook.lake.formation)
  @verdict = :no_fit
  @grip = none
  @latest_hint = none
}

pub fn forget(lake: Place) {
  saves.forget(lake)
  if lake == @place { open(lake) }
}

pub fn press(touch: Touch) {
  if edit @grip is some(grip) and not grip.has(touch.id) {
    grip.add(@school, touch)
  } else {
    @grip = Grip(@school, touch)
  }
}

pub fn move(touch: Touch) {
  if edit @grip is some(grip) and grip.move(@coast, touch) is some(moved) {
    @school = moved
    @verdict = :no_fit
  }
}

pub fn lift(id: Int) {
  held = @grip else return
  if not held.has(id) { return }
  @grip = none
  if held.tapped_eel() is some(eel) {
    toggle_pin(eel)
  } else if @school.pose != held.before.pose {
    judge()
  }
}

pub fn cancel_gesture() {
  if @grip.take() is some(grip) { @school = grip.before }
}

pub fn toggle_pin(eel: Eel) {
  was_pinned = @school.is_pinned(eel)
  make_move(@school.toggling_pin(@coast, eel))
  if @school.is_pinned(eel) and not was_pinned { chimes.ring_pin(eel) }
}

pub fn nudge(shift: Vector) { make_move(@school.nudged(@coast, shift)) }

pub fn twist(by: Vector) { make_move(@school.twisted(@coast, by)) }

pub fn regroup() { make_move(School(@school.formation)) }

pub fn ask_for_hint() {
  if @grip is not none or not @can_hint { return }
  @verdict = :no_fit
  if @hint is some(it) {
    // Pins could keep the two eels from reaching their lanterns.
    @school.pins = :loose
    @latest_hint = Hint { ..it, shows_both: true }
  } else {
    @latest_hint = first_hint(@logbook, @school.pose)
  }
}

// While the eels are held, nothing else moves them.
fn make_move(moved: School?) {
  if @grip is not none { return }
  @school = moved else return
  judge()
}

fn judge() {
  @verdict = attempt(edit @logbook, @school.pose)

  // After a repeat the eels stay put, or a player who's edging away would be pulled back.
  :charted(at) | :uncharted(at) = @verdict else return
  pose = naming_like(@school.formation, @logbook.entries[at].pose, @school.pose)
  @school = School { formation: @school.formation, pose }
  saves.write(@place, @logbook)
  chimes.ring_find(@logbook.is_complete())
}
