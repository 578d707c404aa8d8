// The column beside the lake.
import browser
import icons { Icon }
import widgets/shortcuts
import widgets/toasts
import ../rules/formation { Formation, built_in }
import ../state/chimes
import ../state/drawing
import ../state/game
import ../state/keys
import ../state/saves
import ../state/travel
import ./crew_list { CrewList }
import ./maker { MakeButton }
import ./parts { FormationIcon }
import ./tally { Limits, Tally }

pub view Panel(on.atlas, on.help) {
  <aside class="panel">
    <h1>"Four Corners " <span>"on the Shore"</span></h1>
    if drawing.is_on {
      <DrawingNotes/>
    } else {
      <Tally/>
      if game.place is not :stop(_) { <OwnLakeTools/> }
      <CrewList/>
      <Limits/>
      <div class="buttons">
        <button on.click={game.regroup()}><Icon name={icons.rotate_ccw}/>"Regroup"</button>
        <button disabled={not game.can_hint} on.click={game.ask_for_hint()}>
          <Icon name={icons.lightbulb}/>"Hint"
        </button>
        <button on.click={on.atlas()}><Icon name={icons.map}/>"Lakes"</button>
        <button on.click={begin_drawing()}><Icon name={icons.pencil}/>"Draw a lake"</button>
      </div>
    }
    <footer>
      <button class="ghost" on.click={on.help()}>
        <Icon name={icons.life_buoy}/>"How to play"
      </button>
      <button
        class="icon ghost end"
        aria-label="Sound"
        data-tip="Sound"
        aria-pressed={not chimes.is_muted}
        on.click={chimes.toggle_muting()}
      >
        <Icon name={if chimes.is_muted { icons.volume_x } else { icons.volume_2 }}/>
      </button>
    </footer>
  </aside>
}

// On a phone, the seabed may have been scrolled out of sight.
fn begin_drawing() {
  drawing.begin()
  Window.scroll("html", 0, 0)
}

view DrawingNotes() {
  <div class="tally">
    <h2>"Your own lake"</h2>
    <p>"Can you draw a shore that has no square on it?"</p>
    <p class="muted">
      "Your loop is closed, smoothed and sized to fill the seabed. If it crosses itself, its largest "
      "part is kept. Then the page searches it for fits."
    </p>
    <shortcuts.Sheet commands={keys.drawing_commands()}/>
  </div>
}

view OwnLakeTools() {
  <div class="own-tools">
    <div class="segmented" role="group" aria-label="Formation">
      for formation in built_in key formation {
        <FormationButton formation={formation} label={formation.title()}/>
      }
    </div>
    <button
      class="icon"
      aria-label="Copy link"
      data-tip="Copy a link to this lake"
      on.click={copy_link()}
    >
      <Icon name={icons.link}/>
    </button>
    if not saves.shapes.is_empty() {
      <div class="segmented" role="group" aria-label="Your formations">
        for i, shape in saves.shapes key shape {
          <FormationButton formation={shape} label="Shape {i + 1}"/>
        }
      </div>
    }
    <MakeButton on.use={travel.go_to(game.place.for_formation(value))}/>
  </div>
}

view FormationButton(formation: Formation, label: Str) {
  <button
    aria-label={label}
    data-tip={label}
    aria-pressed={formation == game.school.formation}
    on.click={travel.go_to(game.place.for_formation(formation))}
  >
    <FormationIcon formation={formation}/>
  </button>
}

action copy_link() {
  skip if running

  if await Clipboard.write(window.location.href) {
    toasts.show("The link is copied. Send it to a friend!", kind: :success)
  } else {
    toasts.show("This browser wouldn't copy it. The link is in the address bar.", kind: :warning)
  }
}
