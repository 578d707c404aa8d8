// The sentence that tells a player what has just happened, or what to try next.
import ../rules/formation { Formation }
import ../rules/logbook { Logbook, Verdict }
import ../rules/measures { are_same_fit }
import ./attempt { completes_lake }
import ./crew { crew }
import ./grip { Grip }
import ./hint { Hint }
import ./school { School }

pub fn advice(
  logbook: Logbook,
  school: School,
  verdict: Verdict,
  hint: Hint?,
  grip: Grip?,
) -> Text {
  lake = logbook.lake
  name = lake.formation.name()
  fits = lake.fits(school.pose)

  // Letting go of a tapped eel would pin it, which moves the formation.
  is_carried = grip is some(held) and held.tapped_eel() is none
  match verdict {
    :charted(_) => "You found a {name}! {progress(logbook, verdict)}"
    :uncharted(_) => "You found a {name} that wasn't on the chart! {progress(logbook, verdict)}"
    :repeat(at) if are_same_fit(lake.formation, logbook.entries[at].pose, school.pose) =>
      already_found(name)
    :repeat(_) => "That's too like a {name} you've already found to count again."
    :no_fit if not lake.is_large_enough(school.pose) => {
      "Too small. Every side has to be longer than {lake.minimum_size} cm."
    }
    :no_fit if is_carried and fits => "All four can rest here. Let go!"
    :no_fit if hint is some(it) => about_hint(it)
    :no_fit if not fits => next_step(school)

    // The eels can be on a fit without being let go there, as at the start or after Escape.
    :no_fit if logbook.has_found(school.pose) => already_found(name)
    :no_fit => "All four can rest here. Tap the water, or nudge them, to try it."
  }
}

fn already_found(name: Str) -> Text {
  "You've already found this {name}. It counts once, whichever eel takes which corner."
}

fn progress(logbook: Logbook, verdict: Verdict) -> Text {
  if completes_lake(logbook, verdict) { return "That completes the lake." }
  count = logbook.entries.size - logbook.found_count()
  if count == 0 { "That's one more than the lake promised." } else { "{count} more to go." }
}

fn about_hint(hint: Hint) -> Text {
  names = hint.eels().map(eel => crew[eel].name).join(" and ")
  if hint.shows_both { return "Bring {names} to the lanterns of their colors." }
  "A lantern marks one corner. Pin {names} there, and slide a second pin round the shore."
}

fn next_step(school: School) -> Text {
  match school.pins {
    :loose =>
      "Get all four eels onto the shore. Drag an eel or the water, and tap an eel to pin it."
    :one(anchor) =>
      "{crew[anchor.eel].name} is pinned. Pin a second eel to see where the others could go."
    :two(_, _) =>
      "Slide a pinned eel along the shore. The free eels follow the tracks, and rest at the dots."
  }
}

// A count of one formation, as in "1 square" or "3 squares".
pub fn counted(count: Int, formation: Formation) -> Text {
  count.with_noun(formation.name(), formation.plural())
}
