// How to play.
import widgets/dialog
import widgets/shortcuts
import ../rules/measures { too_like_limit }
import ../rules/near_miss { widest_miss }
import ../rules/point { millimeters_per_centimeter }
import ../state/keys
import ./parts { DialogHeader }

pub view Help(on.close) {
  <dialog.Dialog class="help" aria-label="How to play" on.close={on.close()}>
    <DialogHeader title="How to play" on.close={on.close()}/>
    <p>
      "A brine lake is water so salty that it lies on the seabed like a pond. Four eels want to "
      "rest on its very edge, and they won't break formation to do it."
    </p>
    <div class="columns">
      <section>
        <h3>"Moving"</h3>
        <ul>
          <li><b>"Drag the water"</b>" to slide the formation."</li>
          <li>
            <b>"Drag an eel's head"</b>" to turn and resize it. You can also pinch or scroll."
          </li>
          <li><b>"Tap an eel's head"</b>" to pin it to the shore, where it can still slide."</li>
          <li>
            <b>"Pin two"</b>" to see the tracks that the others follow as one of the two slides. "
            "Bring a free eel to a dot, and three are resting. If the fourth misses, move the "
            "other pin a little and try again."
          </li>
          <li>
            <b>"Let go"</b>
            ", or tap the water, with no eel over {widest_miss} cm outside the band, "
            "and they wriggle the rest of the way. Beside a fit that you've found, they stay put."
          </li>
        </ul>
        <h3>"What counts"</h3>
        <ul>
          <li>"The middle of every eel's head is in the pale band along the shore."</li>
          <li>"Every side is longer than the lake's minimum. Sides may leave the lake."</li>
          <li>
            "It's new, whichever eel takes which corner. A fit that's within "
            "{too_like_limit / millimeters_per_centimeter} cm of one that's charted or found is "
            "taken for that one, and each counts once."
          </li>
        </ul>
        <p>
          "A lake's total is the number of fits that the page has found and checked. There may be "
          "others, and they count too."
        </p>
        <h3>"A formation of your own"</h3>
        <p>
          <b>"Make a formation"</b>
          ", in Lakes or beside a wild or drawn lake, opens squared paper. "
          "Drag each eel to a point, or choose one with 1 to 4 and move it with the arrows. The "
          "sides may have a dent, but they can't cross, and the shape can't be too long and thin."
        </p>
        <p>
          "Only the outline matters, so turning or resizing it gives the same formation. The eels "
          "never flip over, so a mirror image may be another. Your newest five are kept, and a "
          "lake's link carries its formation to a friend."
        </p>
      </section>
      <section>
        <h3>"Keys"</h3>
        <shortcuts.Sheet commands={keys.commands()}/>
      </section>
    </div>
    <p class="muted">
      "Does every closed curve that never crosses itself pass through the corners of a square? "
      "Otto Toeplitz asked that in 1911. For shores like these it's known to be so, though the square may be tiny."
    </p>
  </dialog.Dialog>
}
