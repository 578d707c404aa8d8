// Why a logbook can be rebuilt from its chart and a list of its finds.
import ./formation { Pose }
import ./lake { Lake }
import ./logbook { Entry, Logbook }
import ./measures { are_same_fit }

// Every saved pose that fits has been found, and nothing else has been added or found.
pub spec fn is_restored(logbook: Logbook, before: Logbook, saved: [Pose]) -> Bool {
  logbook.follows(before)
    and has_all(logbook, saved)
    and adds_only(logbook, before, saved)
    and finds_only(logbook, before, saved)
}

pub spec fn has_all(logbook: Logbook, saved: [Pose]) -> Bool {
  every pose in saved {
    if logbook.lake.fits(pose) { logbook.has_found(pose) }
  }
}

spec fn adds_only(logbook: Logbook, before: Logbook, saved: [Pose]) -> Bool {
  every i in before.entries.size..logbook.entries.size { saved.has(logbook.entries[i].pose) }
}

spec fn finds_only(logbook: Logbook, before: Logbook, saved: [Pose]) -> Bool {
  every i in 0..before.entries.size {
    if logbook.entries[i].is_found and not before.entries[i].is_found {
      has_fit_like(logbook.lake, saved, logbook.entries[i].pose)
    }
  }
}

pub spec fn has_fit_like(lake: Lake, saved: [Pose], fit: Pose) -> Bool {
  any pose in saved { lake.fits(pose) and are_same_fit(lake.formation, fit, pose) }
}

// They have the same fits, with the same ones found, and so show the same count and total.
pub spec fn have_same_finds(one: Logbook, other: Logbook) -> Bool {
  is_part_of(one, other)
    and is_part_of(other, one)
    and one.entries.size == other.entries.size
    and one.found_count() == other.found_count()
}

spec fn is_part_of(one: Logbook, other: Logbook) -> Bool {
  every entry in one.entries { other.entries.has(entry) }
}

// No two entries are the same fit, so each saved find can only restore the entry that it came from.
pub proof fn finds_come_back(chart: Logbook, played: Logbook, restored: Logbook) {
  require chart.found_count() == 0 and played.follows(chart)
  require is_restored(restored, chart, played.finds())
  claim have_same_finds(restored, played)

  prove every i in 0..restored.entries.size { played.entries.has(restored.entries[i]) } by {
    nothing_is_gained(chart, played, restored, i)
  }

  prove every i in 0..played.entries.size { restored.entries.has(played.entries[i]) } by {
    nothing_is_lost(chart, played, restored, i)
  }

  no_more_than(played, restored)
  no_more_than(restored, played)
}

proof fn nothing_is_gained(chart: Logbook, played: Logbook, restored: Logbook, at: Int) {
  require (every entry in chart.entries { not entry.is_found }) and played.follows(chart)
  require is_restored(restored, chart, played.finds()) and 0 <= at < restored.entries.size
  claim played.entries.has(restored.entries[at])

  entry = restored.entries[at]
  if at >= chart.entries.size {
    prove played.finds().has(entry.pose)
  } else if entry.is_found {
    prove every pose in played.finds() {
      if are_same_fit(played.lake.formation, played.entries[at].pose, pose) {
        played.entries[at].is_found
      }
    } by {
      only_like_itself(played, at, pose)
    }
  } else if played.entries[at].is_found {
    // This can't happen, since the find was saved and so has been restored.
    prove played.finds().has(entry.pose)
  }
}

proof fn only_like_itself(logbook: Logbook, at: Int, find: Pose) {
  require 0 <= at < logbook.entries.size and logbook.finds().has(find)
  require are_same_fit(logbook.lake.formation, logbook.entries[at].pose, find)
  claim logbook.entries[at] == Entry { pose: find, is_found: true }

  prove logbook.entries.has(Entry { pose: find, is_found: true })
}

proof fn nothing_is_lost(chart: Logbook, played: Logbook, restored: Logbook, at: Int) {
  require played.follows(chart) and restored.follows(chart) and has_all(restored, played.finds())
  require is_part_of(restored, played) and 0 <= at < played.entries.size
  claim restored.entries.has(played.entries[at])

  entry = played.entries[at]
  if at < chart.entries.size {
    entries_differ(played, entry, restored.entries[at])
  } else {
    prove played.finds().has(entry.pose)
  }
}

proof fn entries_differ(logbook: Logbook, one: Entry, other: Entry) {
  require logbook.entries.has(one) and logbook.entries.has(other)
  claim (one == other) == are_same_fit(logbook.lake.formation, one.pose, other.pose)
}

proof fn no_more_than(one: Logbook, other: Logbook) {
  require is_part_of(one, other)
  claim one.entries.size <= other.entries.size and one.found_count() <= other.found_count()

  pigeonhole(one.entries, it => it, other.entries)
  pigeonhole(
    one.entries.filter(it => it.is_found),
    it => it,
    other.entries.filter(it => it.is_found),
  )
}
