// A drag, a pinch or a tap that's under way.
import ../geometry/coast { Coast }
import ../geometry/plane { Vector, distance, ratio }
import ../rules/formation { Eel }
import ./school { School }

// A finger, a pen or the mouse, at a place on the seabed. `pixel` is a pixel's width there.
pub data Touch { id: Int, at: Vector, pixel: F64 }

data Finger { id: Int, from: Vector, at: Vector, pixel: F64 }

fn finger_of(touch: Touch) -> Finger {
  Finger { id: touch.id, from: touch.at, at: touch.at, pixel: touch.pixel }
}

// A press that strays no further than this is a tap.
const tap_pixels = 5.0
const grab_pixels = 26.0
const least_grab = 380.0

type Phase =
  | tap   // One finger, which hasn't strayed yet.
  | drag  // One finger, which moves the eels.
  | pinch(second: Finger)
  | after_pinch  // The finger that's left, which hasn't strayed yet either but is no tap.

pub type Grip {
  // What to go back to if the gesture is interrupted.
  pub readonly before: School,
  pub readonly eel: Eel?,
  // Each move is worked out afresh from this, so that errors don't build up.
  start: School,
  first: Finger,
  phase: Phase = :tap,
}
  claim @start.formation == @before.formation
  claim if @phase is :pinch(second) { second.id != @first.id }

pub fn eel_under(school: School, touch: Touch) -> Eel? {
  eel = try [0, 1, 2, 3].min_by(it => distance(school.corner(it), touch.at))
  if distance(school.corner(eel), touch.at) > max(grab_pixels * touch.pixel, least_grab) {
    return none
  }

  eel
}

pub fn Grip.new(school: School, touch: Touch) -> Grip {
  Grip { before: school, eel: eel_under(school, touch), start: school, first: finger_of(touch) }
}

pub fn Grip.has(self, id: Int) -> Bool {
  @first.id == id or (@phase is :pinch(second) and second.id == id)
}

// The eel to pin or free if the gesture ends now.
pub fn Grip.tapped_eel(self) -> Eel? {
  if @phase is :tap { @eel } else { none }
}

// A second finger makes it a pinch, from wherever the first has got to. A third is ignored.
pub fn Grip.add(edit self, school: School, touch: Touch) {
  proved require school.formation == @before.formation and not @has(touch.id)
  claim identical(@before, old @before)

  if @phase is :pinch(_) { return }
  @start = school
  @eel = none
  @first.from = @first.at
  @phase = :pinch(finger_of(touch))
}

// What's left of the gesture once this finger has lifted. The other of two begins a new drag from
// where it is, though that's no tap, and taking it back undoes the pinch too.
pub fn Grip.without(self, school: School, id: Int) -> Grip? {
  proved require school.formation == @before.formation
  claim if @has(id) and result is not none {
    any other: Int { other != id and @has(other) }
  }

  if not @has(id) { return self }
  :pinch(second) = @phase else return none
  left = if second.id == id { @first } else { second }
  prove @has(left.id)
  drag = Grip(school, Touch { id: left.id, at: left.at, pixel: left.pixel })
  Grip { ..drag, before: @before, phase: :after_pinch }
}

// Returns where the eels go, or none if they stay as they are.
pub fn Grip.move(edit self, coast: Coast, touch: Touch) -> School? {
  claim identical(@before, old @before)
  claim if result is some(moved) { moved.formation == @before.formation }

  if @first.id == touch.id {
    @first.at = touch.at
  } else if edit @phase is :pinch(second) and second.id == touch.id {
    second.at = touch.at
  } else {
    return none
  }

  if @phase is :pinch(second) { return pinched(@start, coast, @first, second) }
  shift = @first.at - @first.from
  if shift.length() > tap_pixels * touch.pixel { @phase = :drag }
  if @phase is not :drag { return none }
  eel = @eel else return @start.slid(coast, shift)
  @start.pulled(coast, eel, @start.corner(eel) + shift)
}

fn pinched(school: School, coast: Coast, one: Finger, other: Finger) -> School? {
  twisted = try school.twisted(coast, ratio(other.at - one.at, other.from - one.from))
  if twisted.pins != :loose { return twisted }
  twisted.slid(coast, one.at.mix(other.at, 0.5) - one.from.mix(other.from, 0.5))
}
