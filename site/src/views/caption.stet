// The line of advice under the lake.
import icons { Icon }
import ../play/attempt { is_new_find }
import ../play/coach { advice }
import ../state/game
import ../state/travel

pub view Caption() {
  <div class="caption" class.cheer={is_new_find(game.verdict)}>
    <p role="status">
      {advice(game.logbook, game.school, game.verdict, game.hint, game.grip is not none)}
    </p>
    if game.logbook.is_complete() {
      <button class="primary" on.click={travel.go_on()}>
        "Next lake"<Icon name={icons.arrow_right}/>
      </button>
    }
  </div>
}
