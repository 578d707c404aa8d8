// The fits that a lake is known to have, and which of them the player has found.
import ./formation { Pose }
import ./lake { Lake }
import ./measures { are_same_fit }
import ./naming { is_renaming }

pub data Entry { pose: Pose, is_found: Bool }

// Where a case holds a number, that's the position of an entry.
pub type Verdict =
  | no_fit
  | repeat(Size)
  | charted(Size)    // A new find, which the logbook was advertising.
  | uncharted(Size)  // A new find, which the logbook didn't know of.

pub fn Verdict.entry(self) -> Size? {
  match self {
    :no_fit => none
    :repeat(at) | :charted(at) | :uncharted(at) => at
  }
}

pub type Logbook { pub readonly lake: Lake, pub readonly entries: List<Entry> }
  // Everything that's advertised or counted is a real fit.
  claim every entry in @entries { @lake.fits(entry.pose) }
  // Nothing is in it twice.
  claim every later in 0..@entries.size {
    every earlier in 0..later {
      not are_same_fit(@lake.formation, @entries[earlier].pose, @entries[later].pose)
    }
  }

// A search can propose any poses. The logbook takes those that fit, once each.
pub fn Logbook.new(lake: Lake, proposals: [Pose]) -> Logbook {
  claim result.lake == lake and result.found_count() == 0
  claim every entry in result.entries { proposals.has(entry.pose) }
  claim every pose in proposals {
    if lake.fits(pose) { result.knows(pose) }
  }

  var logbook = Logbook { lake, entries: [] }
  for i, pose in proposals {
    // Charting a fit doesn't find it.
    invariant logbook.lake == lake and logbook.found_count() == 0

    // Nothing is advertised that the search didn't propose.
    invariant every entry in logbook.entries { proposals.has(entry.pose) }
    invariant every done in proposals[..i] {
      if lake.fits(done) { logbook.knows(done) }
    }

    logbook.chart(pose)
  }

  logbook
}

fn Logbook.chart(edit self, pose: Pose) {
  if not @knows(pose) and @lake.fits(pose) { @entries.push(Entry { pose, is_found: false }) }
}

pub fn Logbook.found_count(self) -> Size { @entries.count(entry => entry.is_found) }

pub fn Logbook.finds(self) -> List<Pose> {
  @entries.filter(entry => entry.is_found).map(entry => entry.pose)
}

pub fn Logbook.is_complete(self) -> Bool {
  claim result == (0 < @found_count() == @entries.size)

  not @entries.is_empty() and @entries.all(entry => entry.is_found)
}

pub fn Logbook.knows(self, pose: Pose) -> Bool {
  @entries.any(entry => are_same_fit(@lake.formation, entry.pose, pose))
}

// The position of the first find that's within 60 cm.
pub fn Logbook.first_find_of(self, pose: Pose) -> Size? {
  @entries.find_where(entry => entry.is_found and are_same_fit(@lake.formation, entry.pose, pose))
}

pub fn Logbook.has_found(self, pose: Pose) -> Bool {
  @entries.any(entry => entry.is_found and are_same_fit(@lake.formation, entry.pose, pose))
}

// Whether play could have led here from an earlier logbook. The lake is the same, no fit that was
// advertised has gone, no find is lost, and the total has grown only by finds.
pub spec fn Logbook.follows(self, earlier: Logbook) -> Bool {
  @lake == earlier.lake
    and @entries.size >= earlier.entries.size
    and (every i in 0..earlier.entries.size {
      @entries[i].pose == earlier.entries[i].pose
        and (@entries[i].is_found or not earlier.entries[i].is_found)
    })
    and every i in earlier.entries.size..@entries.size { @entries[i].is_found }
}

// Counts an entry as found, unless it has been already.
pub fn Logbook.mark_found(edit self, at: Size) -> Verdict {
  proved require at < @entries.size
  claim @follows(old self) and @entries.size == old @entries.size and @entries[at].is_found
  claim if old @entries[at].is_found {
    result == :repeat(at) and identical(self, old self)
  } else {
    result == :charted(at) and @found_count() == old @found_count() + 1
  }

  if @entries[at].is_found { return :repeat(at) }
  @entries[at].is_found = true
  :charted(at)
}

// Enters a find that's none of the known fits, which adds one to the total.
pub fn Logbook.add_find(edit self, pose: Pose) -> Verdict {
  proved require @lake.fits(pose) and not @knows(pose)
  claim @follows(old self) and @entries == old @entries + [Entry { pose, is_found: true }]
  claim result == :uncharted(old @entries.size) and @found_count() == old @found_count() + 1

  @entries.push(Entry { pose, is_found: true })
  :uncharted(@entries.size - 1)
}

// Takes back a find that was saved. Of two advertised fits within 60 cm, it stands for the one that
// was known first and not the closer, so that a journal opens as it always has.
pub fn Logbook.restore(edit self, pose: Pose) -> Verdict {
  spec is_new = (old @lake).fits(pose) and not (old self).has_found(pose)
  claim @follows(old self)
  claim (result is :no_fit) == not @lake.fits(pose)
  claim (result is :charted(_) | :uncharted(_)) == is_new
  claim if is_new { @found_count() == old @found_count() + 1 } else { identical(self, old self) }
  claim if @lake.fits(pose) { @has_found(pose) }

  // The total goes up just for a fit that's like none in the logbook, which is entered as it is.
  claim (result is :uncharted(_)) == (is_new and not (old self).knows(pose))
  claim if result is :uncharted(at) {
    at == old @entries.size and @entries == old @entries + [Entry { pose, is_found: true }]
  } else {
    @entries.size == old @entries.size
  }

  // The verdict names a find that's the same fit.
  claim if result.entry() is some(at) {
    at < @entries.size
      and @entries[at].is_found
      and are_same_fit(@lake.formation, @entries[at].pose, pose)
  }

  if not @lake.fits(pose) { return :no_fit }
  if @first_find_of(pose) is some(at) { return :repeat(at) }
  match @entries.find_where(entry => are_same_fit(@lake.formation, entry.pose, pose)) {
    some(at) => @mark_found(at)
    none => @add_find(pose)
  }
}

// Once a fit is found, so is every renaming of it. None of them counts again.
pub proof fn renaming_is_no_new_find(logbook: Logbook, pose: Pose, renamed: Pose) {
  require is_renaming(logbook.lake.formation, pose, renamed)
  claim logbook.has_found(renamed) == logbook.has_found(pose)
  claim logbook.knows(renamed) == logbook.knows(pose)

  formation = logbook.lake.formation
  prove every entry in logbook.entries {
    are_same_fit(formation, entry.pose, pose) == are_same_fit(formation, entry.pose, renamed)
  } by {
    measures.renamings_are_as_distant(formation, entry.pose, pose, renamed)
  }
}

// Every fit that's advertised can be found, since it's like no other that might be found first.
pub proof fn every_entry_can_be_found(logbook: Logbook, at: Size) {
  require at < logbook.entries.size and not logbook.entries[at].is_found

  spec pose = logbook.entries[at].pose
  claim logbook.lake.fits(pose) and logbook.knows(pose) and not logbook.has_found(pose)
}
