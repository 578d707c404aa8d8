// What happens when a player lets go of the eels.
import ../geometry/coast { Coast }
import ../geometry/placement { Placement }
import ../rules/formation { Pose }
import ../rules/lake { Lake }
import ../rules/logbook { Logbook, Verdict }
import ../search/settle { settle }

// Eels that are all within reach first wriggle to the snuggest fit nearby. So however a player
// comes at a fit, the logbook is shown the same one. Returns the verdict, and the pose that was
// judged.
pub fn attempt(edit logbook: Logbook, pose: Pose) -> (Verdict, Pose) {
  // The wriggling never turns a miss into a find, or a fit into a miss.
  claim if not (old logbook).lake.fits(pose) { identical(logbook, old logbook) }
  claim (result.0 is :no_fit) == not (old logbook).lake.fits(pose)
  claim logbook.found_count() <= (old logbook).found_count() + 1

  if not logbook.lake.fits(pose) { return (:no_fit, pose) }
  snug = snuggest_near(logbook.lake, pose) else pose
  judged = if logbook.lake.fits(snug) { snug } else { pose }
  (logbook.record(judged), judged)
}

fn snuggest_near(lake: Lake, pose: Pose) -> Pose? {
  settle(Coast.of(lake.shore), lake.formation, Placement.of(pose)).to_pose()
}

pub fn is_new_find(verdict: Verdict) -> Bool { verdict is :charted(_) | :uncharted(_) }
