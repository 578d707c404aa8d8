// How the eels close a near miss, when a gesture ends on one.
import ../rules/formation { Formation, Pose }
import ../rules/logbook { Logbook, every_entry_can_be_found, renaming_is_no_new_find }
import ../rules/measures { are_same_fit, is_wriggle, swim_squared, wriggle_limit }
import ../rules/naming { is_renaming, namings, usual_naming }
import ../rules/near_miss { is_near_miss }
import ../search/wriggle { shortest_wriggle }
import ./attempt { is_spent, spent_for_good }

// The pose that's judged when the eels are let go on this one. They only wriggle for a new find, so
// that a player can edge away from an old one.
pub fn wriggled(logbook: Logbook, pose: Pose) -> Pose {
  spec lake = logbook.lake
  spec formation = lake.formation
  spec start = usual_naming(formation, pose)
  claim if lake.fits(pose) or not is_near_miss(lake, pose) { result == pose }
  claim if logbook.has_found(pose) { result == pose }

  // A wriggle is short, and is never for nothing.
  claim if result != pose {
    is_wriggle(formation, start, result) and lake.fits(result) and not is_spent(logbook, result)
  }

  // It reaches the advertised fit that's the shortest swim away, whichever eel takes which corner.
  claim if is_near_miss(lake, pose) and not logbook.has_found(pose) {
    every entry in logbook.entries {
      every fit in namings(formation, entry.pose) {
        if is_wriggle(formation, start, fit) {
          result != pose and logbook.knows(result) and is_shortest_swim(logbook, start, result)
        }
      }
    }
  }

  if not is_near_miss(logbook.lake, pose) or logbook.has_found(pose) { return pose }

  proof the_shortest_swim_is_taken(logbook, start)

  // As for settling, rounding could lead another naming somewhere else.
  fit = fit_in_reach(logbook, usual_naming(logbook.lake.formation, pose)) else return pose
  proof an_advertised_fit_in_reach_counts(logbook, pose)
  if is_spent(logbook, fit) { pose } else { fit }
}

// The fit is an entry's. No entry is a shorter swim away, and none that's earlier is as short.
spec fn is_shortest_swim(logbook: Logbook, start: Pose, fit: Pose) -> Bool {
  formation = logbook.lake.formation
  least = swim_squared(formation, start, fit)
  any at in 0..logbook.entries.size {
    is_renaming(formation, logbook.entries[at].pose, fit) and every i, entry in logbook.entries {
      every other in namings(formation, entry.pose) {
        length = swim_squared(formation, start, other)
        least < length or (least == length and at <= i)
      }
    }
  }
}

// This takes no notice of what has been found, or one near miss could count for one fit after
// another.
fn fit_in_reach(logbook: Logbook, start: Pose) -> Pose? {
  claim if result is some(fit) { is_wriggle(logbook.lake.formation, start, fit) }

  at = entry_in_reach(logbook, start) else return shortest_wriggle(logbook.lake, start)
  naming_to_swim_to(logbook.lake.formation, logbook.entries[at].pose, start)
}

// The entry that's the shortest swim away, and in a tie the first.
fn entry_in_reach(logbook: Logbook, start: Pose) -> Size? {
  spec formation = logbook.lake.formation
  claim (result is none)
    == every entry in logbook.entries { swim_to(formation, entry.pose, start) > 600 * 600 }
  claim if result is some(at) {
    at < logbook.entries.size and every i, entry in logbook.entries {
      least = swim_to(formation, logbook.entries[at].pose, start)
      length = swim_to(formation, entry.pose, start)
      least <= 600 * 600 and (least < length or (least == length and at <= i))
    }
  }

  lengths = logbook.entries.map(it => swim_to(logbook.lake.formation, it.pose, start))
  least = try lengths.min()
  if least <= wriggle_limit * wriggle_limit { lengths.find(least) } else { none }
}

// The square of the shortest swim to a fit, whichever eel takes which corner.
fn swim_to(formation: Formation, fit: Pose, start: Pose) -> Int {
  swim_squared(formation, start, naming_to_swim_to(formation, fit, start))
}

fn naming_to_swim_to(formation: Formation, fit: Pose, start: Pose) -> Pose {
  claim is_renaming(formation, fit, result)
  claim every other in namings(formation, fit) {
    swim_squared(formation, start, result) <= swim_squared(formation, start, other)
  }

  namings(formation, fit).min_by(it => swim_squared(formation, start, it))
    else panic("a pose names itself")
}

// Once a gesture has ended on a pose, ending another on it, or on any renaming of it, counts
// nothing, whatever has been found since.
pub proof fn closed_for_good(earlier: Logbook, later: Logbook, pose: Pose, renamed: Pose) {
  require later.follows(earlier) and is_spent(later, wriggled(earlier, pose))
  require is_renaming(earlier.lake.formation, pose, renamed)
  claim wriggled(later, renamed) == renamed and is_spent(later, renamed)

  lake = later.lake
  near_miss.renamings_miss_alike(lake, pose, renamed)
  naming.renamings_fit_alike(lake, pose, renamed)
  renaming_is_no_new_find(later, pose, renamed)
  if not is_near_miss(lake, pose) {
    spent_for_good(later, later, pose, renamed)
  } else if not later.has_found(pose) {
    naming.renamings_have_one_usual_naming(lake.formation, pose, renamed)
    finds_elsewhere_change_nothing(earlier, later, pose)
    prove not earlier.has_found(pose)
    if fit_in_reach(earlier, usual_naming(lake.formation, pose)) is some(fit) {
      // Either it was spent already, or the eels wriggled to it.
      if is_spent(earlier, fit) {
        spent_for_good(earlier, later, fit, fit)
      } else {
        prove wriggled(earlier, pose) == fit
      }

      prove is_spent(later, fit)
    }
  }
}

proof fn finds_elsewhere_change_nothing(earlier: Logbook, later: Logbook, pose: Pose) {
  spec start = usual_naming(later.lake.formation, pose)

  require later.follows(earlier) and not later.has_found(pose)

  claim fit_in_reach(later, start) == fit_in_reach(earlier, start)

  if entry_in_reach(later, start) is some(at) {
    a_fit_in_reach_is_the_same_fit(later.lake.formation, later.entries[at].pose, pose)
  }
}

proof fn the_shortest_swim_is_taken(logbook: Logbook, start: Pose) {
  spec formation = logbook.lake.formation
  claim if entry_in_reach(logbook, start) is none {
    every entry in logbook.entries {
      every fit in namings(formation, entry.pose) { not is_wriggle(formation, start, fit) }
    }
  } else {
    fit_in_reach(logbook, start) is some(fit) and is_shortest_swim(logbook, start, fit)
  }
}

proof fn an_advertised_fit_in_reach_counts(logbook: Logbook, pose: Pose) {
  spec start = usual_naming(logbook.lake.formation, pose)

  require not logbook.has_found(pose)

  claim if entry_in_reach(logbook, start) is not none {
    fit_in_reach(logbook, start) is some(fit) and logbook.knows(fit) and not is_spent(logbook, fit)
  }

  if entry_in_reach(logbook, start) is some(at) and fit_in_reach(logbook, start) is some(fit) {
    known = logbook.entries[at].pose
    a_fit_in_reach_is_the_same_fit(logbook.lake.formation, known, pose)
    every_entry_can_be_found(logbook, at)
    naming.renamings_fit_alike(logbook.lake, known, fit)
    renaming_is_no_new_find(logbook, known, fit)
  }
}

proof fn a_fit_in_reach_is_the_same_fit(formation: Formation, known: Pose, pose: Pose) {
  spec start = usual_naming(formation, pose)
  spec fit = naming_to_swim_to(formation, known, start)

  require is_wriggle(formation, start, fit)

  claim are_same_fit(formation, known, pose)

  measures.a_wriggle_keeps_the_same_fit(formation, fit, start)
  measures.renamings_are_as_distant(formation, start, known, fit)
  measures.renamings_are_as_distant(formation, known, pose, start)
}
