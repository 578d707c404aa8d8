// How far each eel is from the shore, with a button to pin it.
import icons { Icon }
import ../play/crew { crew }
import ../rules/formation { Eel }
import ../state/game

pub view CrewList() {
  <ul class="crew" aria-label="The eels">
    for eel in 0..4 { <CrewRow eel={eel}/> }
  </ul>
}

view CrewRow(eel: Eel) {
  live name = crew[eel].name
  live is_pinned = game.school.is_pinned(eel)

  <li class.resting={game.resting[eel]} style.--eel="rgb({crew[eel].ink})">
    <span class="name">{@name}</span>
    <span class="gap">
      if @is_pinned {
        "on the shore"
      } else if game.resting[eel] {
        "resting, {game.gaps[eel]} cm"
      } else {
        "{game.gaps[eel]} cm away"
      }
    </span>
    <button
      class="icon ghost"
      aria-label="Pin {@name}"
      aria-pressed={@is_pinned}
      on.click={game.toggle_pin(eel)}
    >
      <Icon name={icons.pin}/>
    </button>
  </li>
}
