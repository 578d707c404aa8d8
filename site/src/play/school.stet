// The four eels, and the ways that a player can move them. Each move gives a new School, and one
// that can't be made gives none.
import ../geometry/coast { Coast }
import ../geometry/placement { Placement, peg_of }
import ../geometry/plane { Vector, distance, heading, vector }
import ../rules/formation { Eel, Formation, Pose, Stride }
import ../rules/stretch { seabed_radius }

// A pinned eel stays on the shore, though it can slide along it.
pub data Pin { eel: Eel, at: Vector }

// Of two pinned eels, the slider is the one that was pinned or moved last.
pub type Pins = loose | one(anchor: Pin) | two(anchor: Pin, slider: Pin)

pub data School { formation: Formation, pose: Pose, pins: Pins = :loose }

// These stop the eels from piling up on one spot, where they couldn't be pulled apart again.
const shortest_step = 120.0
const closest_pins = 900.0

pub fn School.new(formation: Formation) -> School {
  (step_x, step_y) = match formation {
    :square => (1100, 200)
    :own(_) => first_step(formation)
    else => (900, 160)
  }

  School { formation, pose: Pose { x: 0, y: 0, step_x, step_y } }
}

// A shape begins about as wide as the five do, unless its shortest side would then be too short.
fn first_step(shape: Formation) -> (Stride, Stride) {
  radius = [0, 1, 2, 3].map(eel => peg_of(shape, eel).length()).sorted()[3]
  step = heading(0.18) * max(2700.0 / radius, 1550.0 / shortest_side(shape))
  pose = Placement { middle: vector(0.0, 0.0), step }.to_pose() else panic("a shape has a size")
  (pose.step_x, pose.step_y)
}

// In steps of the paper.
fn shortest_side(formation: Formation) -> F64 {
  F64(formation.size_squared(Pose { x: 0, y: 0, step_x: 1, step_y: 0 })).sqrt()
}

// How near two pinned eels may come. Two that face each other across a dent can be nearer than any
// side is long, and two at the ends of a long shape would take it below the shortest step.
fn School.least_room(self, one: Eel, other: Eel) -> F64 {
  steps = distance(peg_of(@formation, one), peg_of(@formation, other))
  max(closest_pins * min(steps / shortest_side(@formation), 1.0), 1.1 * shortest_step * steps)
}

pub fn School.placement(self) -> Placement { Placement.of(@pose) }

pub fn School.corner(self, eel: Eel) -> Vector { @placement().corner(@formation, eel) }

pub fn School.is_pinned(self, eel: Eel) -> Bool {
  match @pins {
    :loose => false
    :one(anchor) => anchor.eel == eel
    :two(anchor, slider) => anchor.eel == eel or slider.eel == eel
  }
}

// Pins an eel to the nearest shore, or frees it. A third pin takes the place of the anchor.
pub fn School.toggling_pin(self, coast: Coast, eel: Eel) -> School? {
  match @pins {
    :one(anchor) if anchor.eel == eel => School { ..self, pins: :loose }
    :two(anchor, slider) if anchor.eel == eel => School { ..self, pins: :one(slider) }
    :two(anchor, slider) if slider.eel == eel => School { ..self, pins: :one(anchor) }
    :loose => @hung_from(coast, eel, @corner(eel))
    :one(kept) | :two(_, kept) => {
      // The nearest shore is often beside the other pin, and going there would crush the formation.
      room = min(0.9 * distance(kept.at, @corner(eel)), 3000.0)
      @strung_from(coast, kept, eel, @corner(eel), room: room)
    }
  }
}

// Makes a pinned eel the slider, so that the tracks show what moving it would do.
fn School.led_by(self, eel: Eel) -> School {
  match @pins {
    :two(anchor, slider) if anchor.eel == eel => School { ..self, pins: :two(slider, anchor) }
    else => self
  }
}

pub fn School.slid(self, coast: Coast, shift: Vector) -> School? {
  match @pins {
    :loose => {
      edge = F64(seabed_radius)
      middle = (@placement().middle + shift).map(it => it.clamp(-edge, edge))
      @placed(Placement { ..@placement(), middle }, :loose)
    }
    :one(anchor) => @hung_from(coast, anchor.eel, anchor.at + shift)
    :two(anchor, slider) => {
      moved = Pin { ..anchor, at: coast.nearest(anchor.at + shift).point }
      @strung_from(coast, moved, slider.eel, slider.at + shift)
    }
  }
}

// Turns by the angle of `twist` and grows by its length, about the anchor if there's one.
pub fn School.twisted(self, coast: Coast, twist: Vector) -> School? {
  // A pinch that begins on one spot has no scale.
  if not twist.length().is_finite() { return none }

  match @pins {
    :loose => @placed(@placement().twisted(twist, @placement().middle), :loose)
    :one(anchor) => {
      eel = opposite(anchor.eel)
      @stretched(anchor, eel, anchor.at + (@corner(eel) - anchor.at).rotate(twist))
    }
    :two(anchor, slider) => {
      @strung_from(coast, anchor, slider.eel, anchor.at + (slider.at - anchor.at).rotate(twist))
    }
  }
}

// Pulls one eel toward a point, as far as the pins allow. With no pins, the opposite eel holds
// still.
pub fn School.pulled(self, coast: Coast, eel: Eel, to: Vector) -> School? {
  match @led_by(eel).pins {
    :loose => @stretched(Pin { eel: opposite(eel), at: @corner(opposite(eel)) }, eel, to)
    :one(anchor) if anchor.eel == eel => @hung_from(coast, eel, to)
    :one(anchor) => @stretched(anchor, eel, to)
    :two(anchor, slider) => {
      wished = Placement.through(@formation, (anchor.eel, anchor.at), (eel, to))
      @strung_from(coast, anchor, slider.eel, wished.corner(@formation, slider.eel))
    }
  }
}

// What an arrow key does. It slides loose eels, and walks a pinned one along the shore. With two
// pins, left and right are for the slider, and up and down for the anchor, and neither changes
// role.
pub fn School.nudged(self, coast: Coast, shift: Vector) -> School? {
  match @pins {
    :loose => @slid(coast, shift)
    :one(anchor) => @walked(coast, anchor, shift.x + shift.y)
    :two(_, slider) if shift.y == 0.0 => @walked(coast, slider, shift.x)
    :two(anchor, slider) => @walked(coast, anchor, shift.y)?.led_by(slider.eel)
  }
}

fn School.walked(self, coast: Coast, pin: Pin, length: F64) -> School? {
  // A slider that meets the anchor hops over it.
  var milepost = coast.nearest(pin.at).milepost + length
  if @led_by(pin.eel).pins is :two(anchor, _) {
    room = @least_room(anchor.eel, pin.eel)
    for _ in 0..200 {
      if distance(coast.at(milepost).point, anchor.at) >= room { break }
      milepost += length
    }
  }

  @pulled(coast, pin.eel, coast.at(milepost).point)
}

fn opposite(eel: Eel) -> Eel { (eel + 2) % 4 }

// Slides the whole formation, to pin this eel alone to the shore that's nearest to a point.
fn School.hung_from(self, coast: Coast, eel: Eel, near: Vector) -> School? {
  pin = Pin { eel, at: coast.nearest(near).point }
  @placed(@placement().moved(pin.at - @corner(eel)), :one(pin))
}

// Keeps the anchor, and pins a second eel to the shore that's nearest to a point, among that which
// is at least `room` from the anchor, and no nearer than the two may come.
fn School.strung_from(
  self,
  coast: Coast,
  anchor: Pin,
  eel: Eel,
  near: Vector,
  room: F64 = 0.0,
) -> School? {
  least = max(room, @least_room(anchor.eel, eel))
  var at = coast.nearest(near).point
  if distance(at, anchor.at) < least {
    clear = coast.points.filter(point => distance(point, anchor.at) >= least)
    at = try clear.min_by(point => distance(point, near))
  }

  placement = Placement.through(@formation, (anchor.eel, anchor.at), (eel, at))
  @placed(placement, :two(anchor, Pin { eel, at }))
}

fn School.stretched(self, still: Pin, eel: Eel, to: Vector) -> School? {
  @placed(Placement.through(@formation, (still.eel, still.at), (eel, to)), @pins)
}

fn School.placed(self, placement: Placement, pins: Pins) -> School? {
  if placement.step.length() < shortest_step { return none }
  School { ..self, pose: try placement.to_pose(), pins }
}
