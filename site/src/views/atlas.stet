// The dialog in which a player chooses a lake.
import icons { Icon }
import widgets/dialog
import ../lakes/charts { Charts }
import ../lakes/place { Place }
import ../lakes/voyage { Stop }
import ../rules/formation { Formation, built_in }
import ../rules/logbook { Logbook }
import ../state/game
import ../state/saves
import ../state/travel
import ./maker { MakeButton }
import ./parts { DialogHeader, FormationIcon }

var charts = Charts()

pub view Atlas(on.close) {
  live own_places = saves.journal.own_places()

  // The saved flag only says which lakes are worth surveying. That's done one at a time, so that
  // the dialog opens at once and can be used meanwhile.
  task check_complete_lakes {
    restart on saves.journal

    for place in Stop.all.map(stop => Place.stop(stop)) + @own_places {
      if @charts.has(place) or not saves.journal.page(place).is_complete { continue }
      await sleep(30ms)
      @charts.add(place)
    }
  }

  fn go_wild(formation: Formation) {
    travel.go_wild(formation)
    on.close()
  }

  <dialog.Dialog class="atlas" aria-label="Lakes" on.close={on.close()}>
    <DialogHeader title="Lakes" on.close={on.close()}/>
    <h3>"The voyage"</h3>
    <ul class="cards">
      for stop in Stop.all { <Card place={Place.stop(stop)} on.open={on.close()}/> }
    </ul>
    <h3>"A new wild lake"</h3>
    <div class="row">
      for formation in built_in key formation {
        <button on.click={go_wild(formation)}>
          <FormationIcon formation={formation}/>{formation.title()}
        </button>
      }
      for i, shape in saves.shapes key shape {
        <button on.click={go_wild(shape)}><FormationIcon formation={shape}/>"Shape {i + 1}"</button>
      }
      <MakeButton on.use={go_wild(value)}/>
    </div>
    if not @own_places.is_empty() {
      <h3>"Your lakes"</h3>
      <ul class="cards" tabindex="-1">
        for place in @own_places key place.code() { <Card place={place} on.open={on.close()}/> }
      </ul>
    }
  </dialog.Dialog>
}

view Card(place: Place, on.open) {
  live finds = finds_in(place)
  live lake = @finds.lake
  live is_complete = @charts.is_complete(place, saves.journal)
  live is_own = place is not :stop(_)

  <li class.complete={@is_complete}>
    <a
      href={travel.address_of(place)}
      aria-current={if place == game.place { "page" }}
      on.click={on.open()}
    >
      <svg viewBox="-5000 -5000 10000 10000" aria-hidden="true">
        <polygon class="brine" points={@lake.shore.points.map(it => "{it.x},{it.y}").join(" ")}/>
        for i, entry in @finds.entries key i {
          <polygon
            class="find"
            points={@lake.formation.corners(entry.pose).map(it => "{it.x},{it.y}").join(" ")}
          />
        }
      </svg>
      <b>{place.title()}</b>
      <small>
        if @is_own { <FormationIcon formation={@lake.formation}/> }
        "{@lake.formation.title()} · {progress(@finds.found_count(), @is_complete)}"
      </small>
    </a>
    if @is_own or @finds.found_count() > 0 {
      <button
        class="icon ghost small"
        aria-label="{if @is_own { "Remove" } else { "Reset" }} {place.title()}"
        on.click={ask_to_forget(place)}
      >
        <Icon name={if @is_own { icons.trash_2 } else { icons.rotate_ccw }}/>
      </button>
    }
  </li>
}

// A logbook of just the saved finds. Surveying every lake would make the dialog slow to open.
fn finds_in(place: Place) -> Logbook {
  var logbook = Logbook(place.lake(), [])
  saves.journal.restore(place, edit logbook)
  logbook
}

fn progress(found: Int, is_complete: Bool) -> Text {
  if is_complete { "complete" } else if found == 0 { "new" } else { "{found} found" }
}

action ask_to_forget(place: Place) {
  skip if running

  verb = if place is :stop(_) { "Reset" } else { "Remove" }
  detail = "What you've found there will be forgotten."
  if await dialog.confirm(
    "{verb} {place.title()}?",
    detail: detail,
    accept: verb,
    is_destructive: true,
  ) {
    game.forget(place)
  }
}
