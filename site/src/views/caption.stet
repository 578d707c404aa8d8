// The line of advice under the lake.
import icons { Icon }
import ../play/attempt { is_new_find }
import ../play/coach { advice }
import ../state/drawing
import ../state/game
import ../state/travel

live words = if drawing.is_on {
  drawing.flaw?.advice else "Draw a loop on the seabed, in one stroke or with the keys."
} else {
  advice(game.logbook, game.school, game.headline, game.hint, game.grip)
}

live tells_of_a_find = not drawing.is_on and game.headline is some(verdict) and is_new_find(verdict)

pub view Caption() {
  <div class="caption" class.cheer={@tells_of_a_find}>
    <p role="status">{@words}</p>
    if drawing.is_on {
      <button on.click={drawing.end()}>"Stop drawing"</button>
    } else if game.logbook.is_complete() {
      <button class="primary" on.click={travel.go_on()}>
        "Next lake"<Icon name={icons.arrow_right}/>
      </button>
    }
  </div>
}
