// What the lake asks for, and how much of it has been found.
import ../lakes/voyage { Stop }
import ../play/coach { counted }
import ../state/game
import ./parts { FormationIcon }

// A round lake has dozens of fits, and their outlines would crowd out the rest of the panel.
const most_pips = 18

pub view Tally() {
  live found = game.logbook.found_count()
  live total = game.logbook.entries.size

  <div class="tally">
    <hgroup>
      <small>
        if game.place is :stop(stop) {
          "Lake {stop.number()} of {Stop.all.size}"
        } else {
          "The open sea"
        }
      </small>
      <h2>{game.place.title()}</h2>
    </hgroup>
    if @total == 0 {
      <p>"The page found no {game.school.formation.plural()} here. Can you?"</p>
    } else {
      <p>"Found {@found} of {counted(@total, game.school.formation)}"</p>
    }
    <div class="pips" aria-hidden="true" hidden={@total > most_pips}>
      for i in 0..@total {
        <span class.found={i < @found}><FormationIcon formation={game.school.formation}/></span>
      }
    </div>
  </div>
}

pub view Limits() {
  live lake = game.logbook.lake

  <dl class="limits">
    <div><dt>"Every eel within"</dt><dd>"{@lake.reach} cm of the shore"</dd></div>
    <div><dt>"Every side over"</dt><dd>"{@lake.minimum_size} cm"</dd></div>
    <div class.unmet={not @lake.is_large_enough(game.school.pose)}>
      <dt>"Shortest side now"</dt><dd>"{@lake.size_in_centimeters(game.school.pose)} cm"</dd>
    </div>
  </dl>
}
