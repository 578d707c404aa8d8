// The address says which lake is open, so a lake can be bookmarked or sent, and Back works.
import router
import widgets/toasts
import ../lakes/place { Place, good_wild_place }
import ../rules/formation { Formation }
import ./saves

live code = router.query("lake")

pub fn address_of(place: Place) -> Href { "?lake={place.code()}" }

// The lake in the address, or else the one that was played last, or else the first.
pub live destination = Place.from_code(@code else "") else @fallback
var fallback = Place.from_code(saves.journal.last_lake) else Place.stop(:nursery)

task keep_address {
  restart on @code

  if @code is some(given) and Place.from_code(given) is none {
    toasts.show("That link doesn't lead to a lake. It may have been cut short.", kind: :warning)
  }

  @fallback = @destination
  saves.remember_visit(@fallback)
  saves.keep_formation(@fallback.formation())
  if @code != @fallback.code() { router.replace(address_of(@fallback)) }
}

pub fn go_to(place: Place) {
  if place != @destination { router.push(address_of(place)) }
}

pub fn go_wild(formation: Formation) {
  go_to(good_wild_place(u32(Random.below(100_000)), formation))
}

// After the voyage, there's always another wild lake.
pub fn go_on() {
  match @destination {
    :stop(stop) => if stop.next() is some(next) { go_to(:stop(next)) } else { go_wild(:square) }
    else => go_wild(@destination.lake().formation)
  }
}
