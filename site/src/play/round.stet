// One lake in play, with the eels on it. The page keeps a Round in a var, and only this file can
// change one, so its claims hold after every handler.
import json
import ../geometry/coast { Coast }
import ../geometry/plane { Vector }
import ../lakes/journal { Journal }
import ../lakes/place { Place }
import ../rules/formation { Eel }
import ../rules/logbook { Logbook, Verdict }
import ../rules/naming { is_renaming, naming_like }
import ../rules/restoring { has_all, have_same_finds }
import ./attempt { attempt, is_new_find, is_spent }
import ./closing { wriggled }
import ./grip { Grip, Touch }
import ./hint { Hint, first_hint }
import ./school { School }

// What came of judging the eels where they were last left.
data Ruling {
  verdict: Verdict,
  // The verdict on the latest find, for as long as the page goes on telling of it.
  news: Verdict?,
}

pub type Round {
  pub readonly place: Place,
  pub readonly logbook: Logbook,
  pub readonly school: School,
  // This is none until the eels are judged, and again after a drag, a hint or another tab's change.
  ruling: Ruling? = none,
  pub readonly grip: Grip? = none,
  latest_hint: Hint? = none,
}
  // The logbook is this place's, and has just what its survey and the player have found.
  claim @logbook.lake == @place.lake() and @logbook.follows(@place.chart())
  // The eels hold the formation that's judged, and so would any that a gesture put in their place.
  claim @school.formation == @logbook.lake.formation
  claim if @grip is some(grip) { grip.before.formation == @school.formation }
  // The page only calls the eels a find, new or old, while they fit, and a miss while they don't.
  claim if @ruling is some(ruling) {
    match ruling.verdict.entry() {
      some(at) => @logbook.lake.fits(@school.pose)
        and at < @logbook.entries.size
        and @logbook.entries[at].is_found
      none => not @logbook.lake.fits(@school.pose)
    }
  }
  // The news is of a real find.
  claim if @ruling is some(ruling) and ruling.news is some(news) {
    news is :charted(at) | :uncharted(at)
      and at < @logbook.entries.size
      and @logbook.entries[at].is_found
  }
  claim if @ruling is not none and @grip is some(grip) { grip.before.pose == @school.pose }
  claim if @latest_hint is some(hint) { @logbook.lake.fits(hint.pose) }

pub fn Round.new(place: Place, journal: Journal) -> Round {
  claim result.place == place and result.logbook == journal.restored(place, place.chart())

  logbook = journal.restored(place, place.chart())
  Round { place, school: School(logbook.lake.formation), logbook }
}

// The verdict on where the eels are, or none if they haven't been judged there.
pub fn Round.verdict(self) -> Verdict? { @ruling?.verdict }

fn Round.news(self) -> Verdict? { (try @ruling).news }

// The verdict that the caption tells of.
pub fn Round.headline(self) -> Verdict? {
  ruling = try @ruling
  ruling.news else ruling.verdict
}

// Whether the eels have been judged to be on a find, new or old.
fn Round.is_on_a_find(self) -> Bool { @verdict() is some(verdict) and verdict != :no_fit }

// Takes up a journal that another tab has changed.
pub fn Round.reread(edit self, journal: Journal) {
  claim @place == old @place and @logbook == journal.restored(@place, @place.chart())
  claim if @logbook == old @logbook { @ruling == old @ruling }

  logbook = journal.restored(@place, @place.chart())
  if logbook == @logbook { return }
  @logbook = logbook
  @ruling = none
}

pub fn Round.drop_news(edit self) {
  claim identical(self, Round { ..old self, ruling: @ruling })
  claim @verdict() == (old self).verdict() and @news() is none

  if edit @ruling is some(ruling) { ruling.news = none }
}

// A hint goes out once its fit has been found.
pub fn Round.hint(self) -> Hint? {
  claim if result is some(hint) {
    @logbook.lake.fits(hint.pose) and not @logbook.has_found(hint.pose)
  }

  if @latest_hint is some(hint) and not @logbook.has_found(hint.pose) { hint } else { none }
}

pub fn Round.can_hint(self) -> Bool {
  @hint()?.shows_both != true and @logbook.found_count() < @logbook.entries.size
}

pub fn Round.ask_for_hint(edit self) {
  claim @place == old @place and @logbook == old @logbook

  if @grip is not none or not @can_hint() { return }
  @ruling = none
  if @hint() is some(hint) {
    // Pins could keep the two eels from reaching their lanterns.
    @school.pins = :loose
    @latest_hint = Hint { ..hint, shows_both: true }
  } else {
    @latest_hint = first_hint(@logbook, @school.pose)
  }
}

// Each other finger that held the eels still does, in a gesture that can be taken back as far, and
// that hasn't turned into a tap.
spec fn Round.is_still_held(self, earlier: Round, but: Int) -> Bool {
  every id: Int {
    if id != but and earlier.grip is some(held) and held.has(id) {
      @grip is some(grip)
        and grip.has(id)
        and identical(grip.before, held.before)
        and (grip.tapped_eel() is none or held.tapped_eel() is not none)
    }
  }
}

pub fn Round.press(edit self, touch: Touch) {
  claim @place == old @place and @logbook == old @logbook
  claim @grip is not none and @is_still_held(old self, touch.id)

  // A pointer that's pressed again must have lifted unheard.
  @grip = @grip?.without(@school, touch.id)
  if edit @grip is some(grip) { grip.add(@school, touch) } else { @grip = Grip(@school, touch) }
}

pub fn Round.move(edit self, coast: Coast, touch: Touch) {
  claim @place == old @place and @logbook == old @logbook
  claim every id: Int { @is_still_held(old self, id) }

  if edit @grip is some(grip) and grip.move(coast, touch) is some(moved) {
    @school = moved
    @ruling = none
  }
}

pub fn Round.cancel_gesture(edit self) {
  claim @place == old @place and @logbook == old @logbook
  claim @grip is none
  claim if old @grip is some(held) { identical(@school, held.before) }

  if @grip.take() is some(grip) { @school = grip.before }
}

// Takes a pointer off the eels. If it was the last, this returns the move that its gesture amounts
// to.
pub fn Round.lift(edit self, id: Int) -> Move? {
  claim @place == old @place and @logbook == old @logbook and identical(@school, old @school)

  // The eels stay in the hold of any other finger, and nothing is judged.
  claim @is_still_held(old self, id)
  claim if @grip is some(grip) { result is none and not grip.has(id) }

  // A tap is for its eel. Otherwise the eels are to be judged, unless they're on a find already.
  claim if old @grip is some(held) and every other: Int { held.has(other) == (other == id) } {
    @grip is none and match held.tapped_eel() {
      some(eel) => result == Move.toggle_pin(eel)
      none => result == Move.let_go
        or (result is none and @ruling is some(ruling) and ruling.verdict.entry() is not none)
    }
  }

  // What's left of a pinch is never a tap.
  claim if old @grip is some(held) and held.has(id) and @grip is some(grip) {
    grip.tapped_eel() is none
  }

  // A gesture that has been taken back, or any other stray pointer, is no move at all.
  claim if result is not none { old @grip is some(held) and held.has(id) }

  held = @grip else return none
  @grip = held.without(@school, id)
  if @grip is not none { return none }
  if held.tapped_eel() is some(eel) { return Move.toggle_pin(eel) }
  if @is_on_a_find() { none } else { Move.let_go }
}

pub type Move = let_go | toggle_pin(Eel) | nudge(shift: Vector) | twist(by: Vector) | regroup

// A held key or the wheel goes on past the step that made a find, and so may a tap on the water.
fn Move.keeps_news(self) -> Bool { self is :nudge(_) | :twist(_) | :let_go }

// Makes a move, and judges where it leaves the eels. Returns true if that's a new find.
pub fn Round.play(edit self, coast: Coast, move: Move) -> Bool {
  claim @place == old @place and @logbook.follows(old @logbook)
  claim if result {
    @logbook.found_count() == old @logbook.found_count() + 1
  } else {
    @logbook == old @logbook
  }

  // What's judged is the pose that the move ends in, or the fit that letting go there wriggles to.
  // Nothing is judged while the eels are held.
  claim if old @grip is none and after(move, old @school, coast) is some(moved) {
    tried = if move == :let_go { wriggled(old @logbook, moved.pose) } else { moved.pose }
    @verdict() is some(verdict)
      and (verdict is :no_fit) == not @logbook.lake.fits(tried)
      and result == is_new_find(verdict)
      and result == not is_spent(old @logbook, tried)
      and is_spent(@logbook, tried)
      and is_spent(@logbook, moved.pose)
  } else {
    not result
  }

  // The eels swim onto a new find, free of pins, and otherwise stay where the move left them.
  claim if result {
    @verdict() is some(verdict)
      and verdict.entry() is some(at)
      and is_renaming(@school.formation, @logbook.entries[at].pose, @school.pose)
      and @school.pins == :loose
  } else if old @grip is none and after(move, old @school, coast) is some(moved) {
    identical(@school, moved)
  }

  // A find is news at once, and no slide, turn or change of size takes that away.
  claim if result {
    @news() == @verdict()
  } else if move is :nudge(_) | :twist(_) | :let_go {
    @news() == (old self).news()
  }

  // While the eels are held, nothing else moves them.
  claim if old @grip is not none { identical(self, old self) }

  if @grip is not none { return false }
  moved = after(move, @school, coast) else return false
  earlier_news = if move.keeps_news() { @news() } else { none }
  tried = if move is :let_go { wriggled(@logbook, moved.pose) } else { moved.pose }
  verdict = attempt(edit @logbook, tried)
  if verdict is :charted(at) | :uncharted(at) {
    pose = naming_like(moved.formation, @logbook.entries[at].pose, moved.pose)
    proof naming.renamings_fit_alike(@logbook.lake, @logbook.entries[at].pose, pose)
    @school = School { formation: moved.formation, pose }
    @ruling = Ruling { verdict, news: verdict }
    return true
  }

  // Even after a repeat the eels stay put, or a player who's edging away would be pulled back.
  @school = moved
  @ruling = Ruling { verdict, news: earlier_news }
  false
}

fn after(move: Move, school: School, coast: Coast) -> School? {
  claim if result is some(moved) { moved.formation == school.formation }

  match move {
    :let_go => school
    :toggle_pin(eel) => school.toggling_pin(coast, eel)
    :nudge(shift) => school.nudged(coast, shift)
    :twist(by) => school.twisted(coast, by)
    :regroup => School(school.formation)
  }
}

// Saves a round, passes the journal through its JSON, and opens the lake again. That gives back the
// same finds, along with any that another tab had saved. Only its proof calls for this function.
pub fn Round.reloaded(self, journal: Journal) -> Round? {
  claim result is some(round) and have_same_finds(round.logbook, journal.restored(@place, @logbook))
  claim if has_all(@logbook, journal.page(@place).finds) {
    result is some(round) and have_same_finds(round.logbook, @logbook)
  }

  var written = copy journal
  written.write(@place, @logbook)
  read_back = try json.try_decode<Journal>(json.encode(written))
  round = Round(@place, read_back)
  (chart, merged) = (@place.chart(), journal.restored(@place, @logbook))
  prove identical(read_back.page(@place).finds, merged.finds())
  prove restoring.is_restored(round.logbook, chart, read_back.page(@place).finds)
  proof restoring.finds_come_back(chart, merged, round.logbook)
  round
}
