// The sentence that tells a player what has just happened, or what to try next.
import ../rules/formation { Formation }
import ../rules/lake { Lake }
import ../rules/logbook { Logbook, Verdict }
import ../rules/measures { are_same_fit }
import ./attempt { completes_lake }
import ./crew { crew }
import ./grip { Grip }
import ./hint { Hint }
import ./school { School }

// The verdict is none if the eels haven't been judged where they are.
pub fn advice(
  logbook: Logbook,
  school: School,
  verdict: Verdict?,
  hint: Hint?,
  grip: Grip?,
) -> Text {
  (lake, name) = (logbook.lake, logbook.lake.formation.name())
  judged = verdict else {
    if lake.fits(school.pose) { return about_untried_fit(logbook, school, hint, grip) }
    return about_miss(lake, school, hint)
  }

  match judged {
    :charted(_) => "You found a {name}! {progress(logbook, judged)}"
    :uncharted(_) => "You found a {name} that wasn't on the chart! {progress(logbook, judged)}"
    :repeat(at) if are_same_fit(lake.formation, logbook.entries[at].pose, school.pose) =>
      already_found(name)
    :repeat(_) => "That's too like a {name} you've already found to count again."
    :no_fit => about_miss(lake, school, hint)
  }
}

fn about_miss(lake: Lake, school: School, hint: Hint?) -> Text {
  if not lake.is_large_enough(school.pose) {
    return "Too small. Every side has to be longer than {lake.minimum_size} cm."
  }

  if hint is some(it) { about_hint(it) } else { next_step(school) }
}

// The eels can be on a fit without being let go there, as in a drag, at the start or after Escape.
fn about_untried_fit(logbook: Logbook, school: School, hint: Hint?, grip: Grip?) -> Text {
  // Letting go of a tapped eel would pin it, which moves the formation.
  if grip is some(held) and held.tapped_eel() is none { return "All four can rest here. Let go!" }
  if hint is some(it) { return about_hint(it) }
  if logbook.has_found(school.pose) { return already_found(logbook.lake.formation.name()) }
  "All four can rest here. Tap the water, or nudge them, to try it."
}

fn already_found(name: Str) -> Text {
  "You've already found this {name}. It counts once, whichever eel takes which corner."
}

fn progress(logbook: Logbook, verdict: Verdict) -> Text {
  if completes_lake(logbook, verdict) { return "That completes the lake." }
  count = logbook.entries.size - logbook.found_count()
  if count == 0 { "That's one more than the lake promised." } else { "{count} more to go." }
}

fn about_hint(hint: Hint) -> Text {
  names = hint.eels().map(eel => crew[eel].name).join(" and ")
  if hint.shows_both { return "Bring {names} to the lanterns of their colors." }
  "A lantern marks one corner. Pin {names} there, and slide a second pin round the shore."
}

fn next_step(school: School) -> Text {
  match school.pins {
    :loose =>
      "Get all four eels onto the shore. Drag an eel or the water, and tap an eel to pin it."
    :one(anchor) =>
      "{crew[anchor.eel].name} is pinned. Pin a second eel to see where the others could go."
    :two(_, _) =>
      "Slide a pinned eel along the shore. The free eels follow the tracks, and rest at the dots."
  }
}

// A count of one formation, as in "1 square" or "3 squares".
pub fn counted(count: Int, formation: Formation) -> Text {
  count.with_noun(formation.name(), formation.plural())
}
