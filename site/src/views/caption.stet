// The line of advice under the lake.
import ../play/attempt { is_new_find }
import ../play/coach { advice }
import ../state/game

pub view Caption() {
  <div class="caption" class.cheer={is_new_find(game.verdict)}>
    <p role="status">{advice(game.logbook, game.school, game.verdict, game.grip is not none)}</p>
  </div>
}
