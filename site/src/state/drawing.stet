// A player's own lake, while it's being drawn.
import ../geometry/plane { Vector, vector }
import ../lakes/place { Place }
import ../lakes/sketch { Flaw, Sketch }
import ../play/grip { Touch }
import ../rules/stretch { seabed_radius }
import ./game
import ./saves
import ./travel

pub var is_on = false
var stroke: List<Vector> = []

// Where the keyboard would put the next corner. It's none until a key has been used to draw.
var nib: Vector? = none

pub live line = if @nib is some(nib) { @stroke + [nib] } else { copy @stroke }

// Why the last stroke made no lake.
pub var flaw: Flaw? = none

// The pointer that's drawing. Any other, such as a palm, is ignored.
var pointer: Int? = none

pub fn begin() {
  game.cancel_gesture()
  @is_on = true
  @flaw = none
}

pub fn end() {
  @is_on = false
  @nib = none
  drop_stroke()
}

task end_on_leaving {
  restart on travel.destination

  end()
}

fn drop_stroke() {
  @stroke = []
  @pointer = none
}

pub fn press(touch: Touch) {
  if @pointer is some(id) and id != touch.id { return }
  @pointer = touch.id
  @nib = none

  // A stroke goes on from any corners that the keyboard has made, so a stray click can't lose them.
  @stroke.push(touch.at)
  @flaw = none
}

pub fn move(touch: Touch) {
  if @pointer == touch.id { @stroke.push(touch.at) }
}

pub fn interrupt(id: Int) {
  if @pointer == id { drop_stroke() }
}

pub fn lift(id: Int) {
  if @pointer == id { finish() }
}

pub fn move_nib(shift: Vector) {
  if @pointer is not none { return }
  edge = F64(seabed_radius)
  @nib = ((@nib else vector(0.0, 0.0)) + shift).map(it => it.clamp(-edge, edge))
}

pub fn add_corner() {
  if @pointer is not none { return }
  corner = @nib else vector(0.0, 0.0)
  @nib = corner
  @stroke.push(corner)
  @flaw = none
}

// The lake is made from the line as it's shown, so the nib is its last corner.
pub fn finish() {
  finished = copy @line
  drop_stroke()
  sketch = Sketch.from_stroke(finished) catch problem {
    @flaw = problem
    return
  }

  place = Place.drawn(sketch, :square)
  saves.keep(place)
  travel.go_to(place)
  end()
}
