// With two eels pinned, one can slide all the way round the shore while the other stays. Each free
// eel then follows a track, which is a turned and resized copy of the shore itself.
import ../geometry/coast { Coast }
import ../geometry/loops { meetings }
import ../geometry/placement { Placement }
import ../geometry/plane { Vector }
import ../rules/formation { Eel }
import ../rules/lake { Lake }
import ./school { Pin }

// A landfall is where the track meets the shore, so that three eels rest at once.
pub data Track { eel: Eel, path: List<Vector>, landfalls: List<Vector> }

pub fn tracks_from(lake: Lake, anchor: Pin, slider: Eel) -> List<Track> {
  shore = Coast.of(lake.shore).points
  swing = shore.map(point => swung(lake, anchor, slider, point))
  var found = List<Track>()
  for eel in 0..4 {
    if eel == anchor.eel or eel == slider { continue }
    path = swing.map(placement => placement.corner(lake.formation, eel))
    landfalls =
      meetings(path, shore).filter(point => could_count(lake, swung(lake, anchor, eel, point)))
    found.push(Track { eel, path, landfalls })
  }

  found
}

fn swung(lake: Lake, anchor: Pin, eel: Eel, to: Vector) -> Placement {
  Placement.through(lake.formation, (anchor.eel, anchor.at), (eel, to))
}

fn could_count(lake: Lake, placement: Placement) -> Bool {
  placement.to_pose() is some(pose) and lake.is_large_enough(pose)
}
