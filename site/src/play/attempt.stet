// What happens when a player lets go of the eels.
import ../geometry/coast { Coast }
import ../geometry/placement { Placement }
import ../rules/closest { closest_known, is_least_distance, known_as, stands_for }
import ../rules/formation { Pose }
import ../rules/lake { Lake }
import ../rules/logbook { Entry, Logbook, Verdict, renaming_is_no_new_find }
import ../rules/measures { are_too_like }
import ../rules/naming { is_renaming, usual_naming }
import ../rules/settling { can_settle }
import ../search/settle { settle }

// Judges the pose that the eels were left in, and counts it if it's a new find.
pub fn attempt(edit logbook: Logbook, pose: Pose) -> Verdict {
  spec before = old logbook
  claim logbook.follows(before)

  // Which fit is taken.
  claim if before.lake.fits(pose) {
    is_by_the_rule(before, pose, result)
  } else {
    result == :no_fit
  }

  // What the player is told agrees with the count and the total.
  claim match result {
    :no_fit => identical(logbook, before)
    :repeat(at) => identical(logbook, before) and before.entries[at].is_found
    :charted(at) => logbook.entries.size == before.entries.size
      and logbook.entries[at].is_found
      and not before.entries[at].is_found
    :uncharted(at) => at == before.entries.size
      and logbook.entries
        == before.entries + [Entry { pose: settled(before.lake, pose), is_found: true }]
  }

  claim logbook.found_count() == before.found_count() + if is_new_find(result) { 1 } else { 0 }
  claim completes_lake(logbook, result) == (logbook.is_complete() and not before.is_complete())

  // Whatever the rule says, a fit is never taken for one that's over 210 cm away, and never raises
  // the total within 210 cm of a known one.
  claim if result.entry() is some(at) {
    are_too_like(before.lake.formation, logbook.entries[at].pose, pose)
  }

  claim if result is :uncharted(_) { not is_too_like_any(before, pose) }

  // A pose that has been tried is spent. `spent_for_good` shows that it stays so.
  claim is_spent(logbook, pose) and is_new_find(result) == not is_spent(before, pose)

  if not logbook.lake.fits(pose) { return :no_fit }
  verdict = match choose(logbook, pose) {
    :known(at) => logbook.mark_found(at)
    :new(snug) => logbook.add_find(snug)
  }

  proof closest.only_a_find_comes_closer(before, logbook, pose)
  verdict
}

// The four steps of "Which fit is taken" in README.md.
spec fn is_by_the_rule(logbook: Logbook, pose: Pose, verdict: Verdict) -> Bool {
  if logbook.knows(pose) {
    verdict is :charted(at) | :repeat(at) and stands_for(logbook, at, pose)
  } else if logbook.knows(settled(logbook.lake, pose)) {
    verdict is :charted(at) | :repeat(at) and stands_for(logbook, at, settled(logbook.lake, pose))
  } else if is_too_like_any(logbook, pose) {
    verdict is :charted(at) | :repeat(at) and is_least_distance(logbook, at, pose)
  } else {
    verdict is :uncharted(_)
  }
}

spec fn is_too_like_any(logbook: Logbook, pose: Pose) -> Bool {
  any entry in logbook.entries { are_too_like(logbook.lake.formation, entry.pose, pose) }
}

// A fit is taken for the entry at some position, or is entered as a new one.
type Choice = known(Size) | new(Pose)

fn choose(logbook: Logbook, pose: Pose) -> Choice {
  // 1. It's within 60 cm of a known fit.
  if known_as(logbook, pose) is some(at) { return :known(at) }

  // 2. It settles to within 60 cm of one.
  snug = settled(logbook.lake, pose)
  proof if known_as(logbook, snug) is some(at) {
    settling.settling_stays_too_like(logbook.lake, pose, snug, logbook.entries[at].pose)
  }

  if known_as(logbook, snug) is some(at) { return :known(at) }

  // 3. It's within 210 cm of one, so that a long, loose fit isn't counted at each step along it.
  if closest_known(logbook, pose) is some(at) { return :known(at) }

  // 4. It's a new fit, and is entered where it settled.
  proof settling.settling_stays_too_like(logbook.lake, pose, snug, snug)
  :new(snug)
}

// Where the eels come to rest. The search isn't trusted, and they stay put if it leads too far. It
// starts from the usual naming, since rounding could lead another naming somewhere else.
fn settled(lake: Lake, pose: Pose) -> Pose {
  claim result == pose or can_settle(lake, usual_naming(lake.formation, pose), result)

  start = usual_naming(lake.formation, pose)
  snug = snuggest_near(lake, start) else return pose
  if can_settle(lake, start, snug) { snug } else { pose }
}

fn snuggest_near(lake: Lake, pose: Pose) -> Pose? {
  settle(Coast.of(lake.shore), lake.formation, Placement.of(pose)).to_pose()
}

pub fn is_new_find(verdict: Verdict) -> Bool { verdict is :charted(_) | :uncharted(_) }

// Whether this verdict is what made the logbook complete. A find that's off the chart leaves as
// many to go as there were, so it only completes a lake that had no entries.
pub fn completes_lake(logbook: Logbook, verdict: Verdict) -> Bool {
  logbook.is_complete() and verdict is :charted(_) | :uncharted(0)
}

// Letting go on this pose would count nothing.
pub fn is_spent(logbook: Logbook, pose: Pose) -> Bool {
  not logbook.lake.fits(pose)
    or (choose(logbook, pose) is :known(at) and logbook.entries[at].is_found)
}

// Once the eels have been let go on a pose, neither it nor any renaming of it counts again, however
// far it settled, and whatever has been found since.
pub proof fn spent_for_good(earlier: Logbook, later: Logbook, pose: Pose, renamed: Pose) {
  require is_spent(earlier, pose) and later.follows(earlier)
  require is_renaming(earlier.lake.formation, pose, renamed)
  claim is_spent(later, renamed)

  naming.renamings_fit_alike(later.lake, pose, renamed)
  renaming_is_no_new_find(later, pose, renamed)
  closest.renamings_have_one_closest(later, pose, renamed)
  stays_spent(earlier, later, pose)
  renamings_settle_alike(later.lake, pose, renamed)
}

proof fn stays_spent(earlier: Logbook, later: Logbook, pose: Pose) {
  require is_spent(earlier, pose) and later.follows(earlier)
  claim is_spent(later, pose)

  if earlier.lake.fits(pose) {
    if earlier.knows(pose) {
      prove earlier.has_found(pose)
      prove later.has_found(pose)
    } else if later.knows(pose) {
      prove later.has_found(pose)
    } else if settled(earlier.lake, pose) returns snug {
      closest.only_a_find_comes_closer(earlier, later, pose)
      prove if later.knows(snug) { later.has_found(snug) }
      if later.knows(snug) {
        prove choose(later, pose) is :known(at) and later.entries[at].is_found
      } else {
        prove not earlier.knows(snug)
        prove closest_known(earlier, pose) is some(at) and earlier.entries[at].is_found
        prove closest_known(later, pose) is some(at) and later.entries[at].is_found
      }
    }
  }
}

proof fn renamings_settle_alike(lake: Lake, pose: Pose, renamed: Pose) {
  require is_renaming(lake.formation, pose, renamed)
  claim settled(lake, renamed) == settled(lake, pose)
    or (settled(lake, renamed) == renamed and settled(lake, pose) == pose)

  naming.renamings_have_one_usual_naming(lake.formation, pose, renamed)
}

// The same rule, as a player would meet it. Only its proof calls for this function.
pub fn counts_at_most_once(
  take logbook: Logbook,
  pose: Pose,
  between: [Pose],
  renamed: Pose,
) -> Bool {
  proved require is_renaming(logbook.lake.formation, pose, renamed)
  claim result

  _ = attempt(edit logbook, pose)
  spec earlier = logbook
  for other in between { _ = attempt(edit logbook, other) }

  proof spent_for_good(earlier, logbook, pose, renamed)
  not is_new_find(attempt(edit logbook, renamed))
}
