// Four Corners on the Shore: a puzzle about fitting a square to the edge of a brine lake.
import widgets/dialog
import widgets/shortcuts
import widgets/toasts
import widgets/tooltips
import ./lakes/journal { Journal }
import ./state/chimes
import ./state/keys
import ./state/speaker { BrowserSpeaker, Speaker }
import ./views/atlas { Atlas }
import ./views/caption { Caption }
import ./views/help { Help }
import ./views/panel { Panel }
import ./views/stage { Stage }

// No handler resets or removes a lake without a yes.
claim before Journal.tear_out() { dialog.confirm returned true }

// A muted page starts no note.
claim before Speaker.play() { not chimes.is_muted }

with Speaker = BrowserSpeaker {}

view Page() {
  var listener = shortcuts.Listener()
  var shows_atlas = false
  var shows_help = false

  <main
    class="game dark"
    on.keydown={
      if @listener.press(event, keys.current) is some(key) { keys.run(key, event.repeat) }
    }
  >
    <div class="sea">
      <Stage/>
      <Caption/>
    </div>
    <Panel on.atlas={@shows_atlas = true} on.help={@shows_help = true}/>
    if @shows_atlas { <Atlas on.close={@shows_atlas = false}/> }
    if @shows_help { <Help on.close={@shows_help = false}/> }
    <dialog.ConfirmDialog/>
    <toasts.ToastList/>
    <tooltips.Tooltips/>
  </main>
}
