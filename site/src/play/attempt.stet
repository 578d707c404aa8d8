// What happens when a player lets go of the eels.
import ../geometry/coast { Coast }
import ../geometry/placement { Placement }
import ../rules/closest { closest_known, is_least_distance }
import ../rules/formation { Pose }
import ../rules/lake { Lake }
import ../rules/logbook { Logbook, Verdict, renaming_is_no_new_find }
import ../rules/measures { are_same_fit, are_too_like }
import ../rules/naming { is_renaming, usual_naming }
import ../rules/settling { can_settle }
import ../search/settle { settle }

// Judges the pose that the eels were left in. A fit that's like none in the logbook first settles
// on the snuggest one nearby. If that's like none either, it's taken for the closest known fit
// within 210 cm, so that a long, loose fit isn't counted at each step along it.
pub fn attempt(edit logbook: Logbook, pose: Pose) -> Verdict {
  spec before = old logbook
  claim logbook.follows(before)
  claim (result is :no_fit) == not before.lake.fits(pose)
  claim if not before.lake.fits(pose) or before.has_found(pose) { identical(logbook, before) }

  // What the player is told agrees with the count and the total.
  claim if is_new_find(result) {
    logbook.found_count() == before.found_count() + 1
  } else {
    identical(logbook, before)
  }

  claim logbook.entries.size == before.entries.size + if result is :uncharted(_) { 1 } else { 0 }
  claim if result.entry() is some(at) { at < logbook.entries.size and logbook.entries[at].is_found }
  claim completes_lake(logbook, result) == (logbook.is_complete() and not before.is_complete())

  // The settling can't take the eels away from a fit that's advertised.
  claim if before.lake.fits(pose) and before.knows(pose) and not before.has_found(pose) {
    result is :charted(_) and logbook.has_found(pose)
  }

  // Any other fit is taken for a known one that it settles onto, or else for the closest.
  claim if result is :charted(at) | :repeat(at) and not before.knows(pose) {
    snug = settled(before.lake, pose)
    if before.knows(snug) {
      are_same_fit(before.lake.formation, before.entries[at].pose, snug)
    } else {
      is_least_distance(before, at, pose)
    }
  }

  // Of several that are advertised within 60 cm, the eels take the nearest.
  claim if result is :charted(at) {
    spot = if before.knows(pose) { pose } else { settled(before.lake, pose) }
    if before.knows(spot) {
      is_least_distance(before, at, spot) and not before.has_found(spot)
    }
  }

  claim if result is :charted(at) | :repeat(at) {
    before.entries[at].is_found == (result is :repeat(_))
  }

  claim if result is :uncharted(at) { logbook.entries[at].pose == settled(before.lake, pose) }

  // A fit is never taken for one that's far away.
  claim if result.entry() is some(at) {
    are_too_like(before.lake.formation, logbook.entries[at].pose, pose)
  }

  // The total rises just when a fit is let go over 210 cm from every known fit.
  claim (result is :uncharted(_))
    == (before.lake.fits(pose) and every entry in before.entries {
      not are_too_like(before.lake.formation, entry.pose, pose)
    })

  // A pose that has been tried is spent. `spent_for_good` shows that it stays so.
  claim is_spent(logbook, pose) and is_new_find(result) == not is_spent(before, pose)

  verdict = logbook.record(judged_as(logbook, pose))
  proof closest.closest_is_the_same_fit(before, pose)
  proof if settled(before.lake, pose) returns snug { closest.closest_is_the_same_fit(before, snug) }
  if verdict.entry() is some(at) {
    proof judged_as_a_close_fit(before, pose, logbook.entries[at].pose)
    proof closest.only_a_find_comes_closer(before, logbook, pose)
  }

  verdict
}

// A find within 60 cm comes first, and otherwise it's the closest known fit.
fn judged_as(logbook: Logbook, pose: Pose) -> Pose {
  if not logbook.lake.fits(pose) { return pose }
  snug = if logbook.knows(pose) { pose } else { settled(logbook.lake, pose) }
  if logbook.has_found(snug) { return snug }
  spot = if logbook.knows(snug) { snug } else { pose }
  if closest_known(logbook, spot) is some(at) { logbook.entries[at].pose } else { snug }
}

// Whichever way a pose is judged, the fit that it's entered as or taken for is within 210 cm of it.
proof fn judged_as_a_close_fit(logbook: Logbook, pose: Pose, fit: Pose) {
  spec judged = judged_as(logbook, pose)

  require are_same_fit(logbook.lake.formation, fit, judged)
  require fit == judged or any entry in logbook.entries { entry.pose == fit }

  claim are_too_like(logbook.lake.formation, fit, pose)

  if not logbook.lake.fits(pose) or logbook.knows(pose) {
    closest.closest_is_the_same_fit(logbook, pose)
    settling.settling_stays_too_like(logbook.lake, pose, pose, fit)
  } else if settled(logbook.lake, pose) returns snug and (judged == snug or logbook.knows(snug)) {
    closest.closest_is_the_same_fit(logbook, snug)
    settling.settling_stays_too_like(logbook.lake, pose, snug, fit)
  }
}

// Where the eels come to rest. The search isn't trusted, and they stay put if it leads too far. It
// starts from the usual naming, since rounding could lead another naming somewhere else.
fn settled(lake: Lake, pose: Pose) -> Pose {
  claim result == pose or can_settle(lake, usual_naming(lake.formation, pose), result)

  start = usual_naming(lake.formation, pose)
  snug = snuggest_near(lake, start) else return pose
  if can_settle(lake, start, snug) { snug } else { pose }
}

fn snuggest_near(lake: Lake, pose: Pose) -> Pose? {
  settle(Coast.of(lake.shore), lake.formation, Placement.of(pose)).to_pose()
}

pub fn is_new_find(verdict: Verdict) -> Bool { verdict is :charted(_) | :uncharted(_) }

// Whether this verdict is what made the logbook complete. A find that's off the chart leaves as
// many to go as there were, so it only completes a lake that had no entries.
pub fn completes_lake(logbook: Logbook, verdict: Verdict) -> Bool {
  logbook.is_complete() and verdict is :charted(_) | :uncharted(0)
}

// Letting go on this pose would count nothing.
pub fn is_spent(logbook: Logbook, pose: Pose) -> Bool {
  not logbook.lake.fits(pose) or logbook.has_found(judged_as(logbook, pose))
}

// Once the eels have been let go on a pose, neither it nor any renaming of it counts again, however
// far it settled, and whatever has been found since.
pub proof fn spent_for_good(earlier: Logbook, later: Logbook, pose: Pose, renamed: Pose) {
  require is_spent(earlier, pose) and later.follows(earlier)
  require is_renaming(earlier.lake.formation, pose, renamed)
  claim is_spent(later, renamed)

  naming.renamings_fit_alike(later.lake, pose, renamed)
  renaming_is_no_new_find(later, pose, renamed)
  closest.renamings_have_one_closest(later, pose, renamed)
  stays_spent(earlier, later, pose)
  renamings_settle_alike(later.lake, pose, renamed)
}

proof fn stays_spent(earlier: Logbook, later: Logbook, pose: Pose) {
  require is_spent(earlier, pose) and later.follows(earlier)
  claim is_spent(later, pose)

  if earlier.lake.fits(pose) {
    closest.closest_is_the_same_fit(earlier, pose)
    if earlier.knows(pose) {
      prove earlier.has_found(pose)
      prove later.has_found(pose)
    } else if later.knows(pose) {
      prove later.has_found(pose)
    } else if settled(earlier.lake, pose) returns snug {
      closest.closest_is_the_same_fit(earlier, snug)
      closest.only_a_find_comes_closer(earlier, later, pose)
      prove if later.knows(snug) { later.has_found(snug) }
    }
  }
}

proof fn renamings_settle_alike(lake: Lake, pose: Pose, renamed: Pose) {
  require is_renaming(lake.formation, pose, renamed)
  claim settled(lake, renamed) == settled(lake, pose)
    or (settled(lake, renamed) == renamed and settled(lake, pose) == pose)

  naming.renamings_have_one_usual_naming(lake.formation, pose, renamed)
}

// The same rule, as a player would meet it. Only its proof calls for this function.
pub fn counts_at_most_once(
  take logbook: Logbook,
  pose: Pose,
  between: [Pose],
  renamed: Pose,
) -> Bool {
  proved require is_renaming(logbook.lake.formation, pose, renamed)
  claim result

  _ = attempt(edit logbook, pose)
  spec earlier = logbook
  for other in between { _ = attempt(edit logbook, other) }

  proof spent_for_good(earlier, logbook, pose, renamed)
  not is_new_find(attempt(edit logbook, renamed))
}
