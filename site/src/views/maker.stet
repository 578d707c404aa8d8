// The dialog in which a player makes a formation, on squared paper.
import icons { Icon }
import math { tau }
import widgets/dialog
import widgets/shortcuts { Command }
import ../geometry/plane { Vector, distance, heading, vector }
import ../play/crew { crew }
import ../play/draft { Draft }
import ../rules/formation { Eel, Formation, pegs }
import ../rules/paper { Layout, Peg, fault_in }
import ../state/game
import ../state/saves
import ./parts { DialogHeader }

pub view MakeButton(on.use: Formation) {
  var is_open = false

  <button class="make" on.click={@is_open = true}>
    <Icon name={icons.grid_3x3}/>"Make a formation"
  </button>
  if @is_open {
    <Maker
      on.close={@is_open = false}
      on.use={
        @is_open = false
        saves.keep_formation(value)
        on.use(value)
      }
    />
  }
}

type Key = choose(Eel) | arrow(right: Int, down: Int) | use_it

fn commands() -> List<Command<Key>> {
  [
    Command { id: :choose(0), label: "Choose Coral", keys: "1" },
    Command { id: :choose(1), label: "Choose Fern", keys: "2" },
    Command { id: :choose(2), label: "Choose Sky", keys: "3" },
    Command { id: :choose(3), label: "Choose Iris", keys: "4" },
    Command { id: :arrow(-1, 0), label: "Move left", keys: "left" },
    Command { id: :arrow(1, 0), label: "Move right", keys: "right" },
    Command { id: :arrow(0, -1), label: "Move up", keys: "up" },
    Command { id: :arrow(0, 1), label: "Move down", keys: "down" },
    Command { id: :use_it, label: "Use the formation", keys: "u" },
  ]
}

view Maker(on.use: Formation, on.close) {
  var draft = Draft(pegs(game.school.formation))
  var listener = shortcuts.Listener()
  live layout = @draft.layout
  live made = Formation.of(@layout)

  fn use_it() {
    if @made is some(formation) { on.use(formation) }
  }

  fn press(event: KeyEvent) {
    key = @listener.press(event, commands()) else return
    match key {
      :choose(eel) => @draft.choose(eel)
      :arrow(right, down) => @draft.nudge(right, down)
      :use_it => use_it()
    }
  }

  <dialog.Dialog
    class="maker"
    aria-label="Make a formation"
    on.close={on.close()}
    on.keydown={press(event)}
  >
    <DialogHeader title="Make a formation" on.close={on.close()}/>
    <svg
      class="paper"
      class.refused={@made is none}
      viewBox="-360 -360 720 720"
      role="img"
      aria-label="Squared paper, with the eels on it"
      on.pointerdown={if event.button == 0 { @draft.press(event.id, place_of(event)) }}
      on.pointermove={@draft.move(event.id, place_of(event))}
      on.pointerup={@draft.lift(event.id)}
      on.pointercancel={@draft.lift(event.id)}
    >
      <Grid/>
      <polygon
        class="outline"
        points={@layout.map(it => "{it.along * step},{it.across * step}").join(" ")}
      />
      for eel in 0..4 {
        <PaperEel layout={@layout} eel={eel} is_chosen={eel == @draft.chosen}/>
      }
    </svg>
    <div class="notes">
      <p role="status" class.refused={@made is none}>{remark(@layout, @made)}</p>
      <div class="eels" role="group" aria-label="The eel to move">
        for eel in 0..4 {
          <button
            style.--eel="rgb({crew[eel].ink})"
            aria-pressed={eel == @draft.chosen}
            autofocus={eel == @draft.chosen}
            on.focus={@draft.choose(eel)}
            on.click={@draft.choose(eel)}
          >
            <span>{crew[eel].name}</span>
            <small>"{@layout[eel].along}, {@layout[eel].across}"</small>
          </button>
        }
      </div>
    </div>
    <div class="notes tips">
      <p class="muted">"Drag each eel to a point. Or tap an eel, and then a point."</p>
      <shortcuts.Sheet commands={commands()}/>
    </div>
    <footer>
      <button on.click={on.close()}>"Cancel"</button>
      <button class="primary" disabled={@made is none} on.click={use_it()}>"Use it"</button>
    </footer>
  </dialog.Dialog>
}

fn remark(layout: Layout, made: Formation?) -> Text {
  if fault_in(layout) is some(fault) { return fault.reason }
  if made is some(known) and known is not :own(_) { return "That's the {known.name()}." }
  "That's a shape of your own."
}

// The picture has this many units to a step, and is 7.2 steps wide.
const step = 100

fn place_of(event: PointerEvent) -> Vector {
  vector(event.x / event.width - 0.5, event.y / event.height - 0.5) * 7.2
}

fn drawn_at(point: Peg) -> Vector { vector(F64(point.along * step), F64(point.across * step)) }

view Grid() {
  for i in -3..=3 {
    <line x1={i * step} y1="-360" x2={i * step} y2="360"/>
    <line x1="-360" y1={i * step} x2="360" y2={i * step}/>
  }
  for row in -3..=3 {
    for column in -3..=3 {
      <circle class="point" cx={column * step} cy={row * step} r="5"/>
    }
  }
}

// As on the lake, an eel's head is on its corner, and its body trails along a side.
view PaperEel(layout: Layout, eel: Eel, is_chosen: Bool) {
  // Eels that share a point are drawn a little apart, so that none is hidden.
  live aside = if layout.count(it => it == layout[eel]) > 1 { 16.0 } else { 0.0 }
  live head = drawn_at(layout[eel]) + heading(tau * F64(eel) / 4.0) * @aside
  live side = @head - drawn_at(layout[(eel + 3) % 4])
  live degrees = @side.y.atan2(@side.x) * 360.0 / tau
  live length = (0.7 * @side.length()).clamp(60.0, 170.0)

  <g
    class="eel"
    class.chosen={is_chosen}
    style.--eel="rgb({crew[eel].ink})"
    transform="translate({@head.x} {@head.y}) rotate({@degrees})"
  >
    <circle class="ring" r="38"/>
    <path transform="scale({@length / 100.0} 1)" d="M0-14C-35-22-55 8-100-2C-58 22-35 4 0 14Z"/>
    <ellipse rx="24" ry="17"/>
    for y in [-10, 10] {
      <circle cx="10" cy={y} r="6" fill="white"/>
      <circle cx="11.5" cy={y} r="3.8" fill="#06101c"/>
    }
  </g>
}
