// Four Corners on the Shore: a puzzle about fitting a square to the edge of a brine lake.
import icons { Icon }
import widgets/dialog
import widgets/shortcuts
import widgets/toasts
import ./state/game
import ./state/keys
import ./views/atlas { Atlas }
import ./views/caption { Caption }
import ./views/crew_list { CrewList }
import ./views/help { Help }
import ./views/stage { Stage }
import ./views/tally { Limits, Tally }

view Page() {
  var listener = shortcuts.Listener()
  var shows_atlas = false
  var shows_help = false

  <main
    class="game dark"
    on.keydown={if @listener.press(event, keys.commands) is some(key) { keys.run(key) }}
  >
    <div class="sea">
      <Stage/>
      <Caption/>
    </div>
    <aside class="panel">
      <h1>"Four Corners " <span>"on the Shore"</span></h1>
      <Tally/>
      <CrewList/>
      <Limits/>
      <div class="buttons">
        <button on.click={game.regroup()}><Icon name={icons.rotate_ccw}/>"Regroup"</button>
        <button disabled={not game.can_hint} on.click={game.ask_for_hint()}>
          <Icon name={icons.lightbulb}/>"Hint"
        </button>
        <button on.click={@shows_atlas = true}><Icon name={icons.map}/>"Lakes"</button>
      </div>
      <footer>
        <button class="ghost" on.click={@shows_help = true}>
          <Icon name={icons.life_buoy}/>"How to play"
        </button>
      </footer>
    </aside>
    <toasts.ToastList/>
    <dialog.ConfirmDialog/>
    if @shows_atlas { <Atlas on.close={@shows_atlas = false}/> }
    if @shows_help { <Help on.close={@shows_help = false}/> }
  </main>
}
