// The lake that's being played, and the eels on it.
import ../geometry/coast { Coast }
import ../geometry/plane { Vector }
import ../lakes/place { Place }
import ../play/attempt { completes_lake }
import ../play/grip { Touch }
import ../play/round { Move, Round }
import ../play/school { Pin }
import ../play/tracks { Track, tracks_from }
import ../rules/formation { Eel }
import ./chimes
import ./saves
import ./travel

var round = Round(travel.destination, saves.journal)

// What reads just one of these isn't worked out again when another changes.
pub live place = @round.place
pub live logbook = @round.logbook
pub live school = @round.school
pub live verdict = @round.verdict()
pub live headline = @round.headline()
pub live grip = @round.grip
pub live hint = @round.hint()
pub live can_hint = @round.can_hint()

pub live coast = Coast.of(@logbook.lake.shore)

pub live gaps =
  @school.formation.corners(@school.pose).map(it => @logbook.lake.shore.gap_in_centimeters(it))

pub live resting = @gaps.map(gap => gap <= @logbook.lake.reach)

// The tracks depend on the anchor and on which eel slides, but not on where that eel has got to.
live hinge: (Pin, Eel)? = if @school.pins is :two(anchor, slider) {
  (anchor, slider.eel)
} else {
  none
}

pub live tracks = if @hinge is some((anchor, slider)) {
  tracks_from(@logbook.lake, anchor, slider)
} else {
  List<Track>()
}

task follow_address {
  restart on travel.destination

  if travel.destination != @place { open(travel.destination) }
}

task follow_other_tabs {
  restart on saves.outside_changes

  if saves.outside_changes > 0 { @round.reread(saves.journal) }
}

fn open(next: Place) { @round = Round(next, saves.journal) }

pub fn forget(lake: Place) {
  saves.forget(lake)
  if lake == @place { open(lake) }
}

pub fn press(touch: Touch) { @round.press(touch) }

pub fn move(touch: Touch) { @round.move(@coast, touch) }

pub fn lift(id: Int) {
  if @round.lift(id) is some(ending) { play(ending) }
}

pub fn interrupt(id: Int) {
  if @grip is some(grip) and grip.has(id) { cancel_gesture() }
}

pub fn cancel_gesture() { @round.cancel_gesture() }

pub fn toggle_pin(eel: Eel) { play(:toggle_pin(eel)) }

pub fn nudge(shift: Vector) { play(:nudge(shift)) }

pub fn twist(by: Vector) { play(:twist(by)) }

pub fn regroup() { play(:regroup) }

pub fn ask_for_hint() { @round.ask_for_hint() }

fn play(chosen: Move) {
  before = @school
  if @round.play(@coast, chosen) {
    saves.write(@place, @logbook)
    chimes.ring_find(@verdict is some(find) and completes_lake(@logbook, find))
    let_news_be_read()
  }

  if chosen is :toggle_pin(eel) and @school.is_pinned(eel) and not before.is_pinned(eel) {
    chimes.ring_pin(eel)
  }
}

// A held key or the wheel goes on past the step that made a find.
action let_news_be_read() {
  restart if running

  await sleep(3s)
  @round.drop_news()
}
