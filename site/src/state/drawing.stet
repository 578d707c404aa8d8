// A player's own lake, while it's being drawn.
import ../geometry/plane { Vector }
import ../lakes/place { Place }
import ../lakes/sketch { Flaw, Sketch }
import ../play/grip { Touch }
import ./game
import ./saves
import ./travel

pub var is_on = false
pub var stroke: List<Vector> = []

// Why the last stroke made no lake.
pub var flaw: Flaw? = none

// The pointer that's drawing. Any other, such as a palm, is ignored.
var pointer: Int? = none

pub fn begin() {
  game.cancel_gesture()
  @is_on = true
  @flaw = none
}

pub fn end() {
  @is_on = false
  drop_stroke()
}

task end_on_leaving {
  restart on travel.destination

  end()
}

fn drop_stroke() {
  @stroke = []
  @pointer = none
}

pub fn press(touch: Touch) {
  if @pointer is some(id) and id != touch.id { return }
  @pointer = touch.id
  @stroke = [touch.at]
  @flaw = none
}

pub fn move(touch: Touch) {
  if @pointer == touch.id { @stroke.push(touch.at) }
}

pub fn interrupt(id: Int) {
  if @pointer == id { drop_stroke() }
}

pub fn lift(id: Int) {
  if @pointer != id { return }
  finished = copy @stroke
  drop_stroke()
  sketch = Sketch.from_stroke(finished) catch problem {
    @flaw = problem
    return
  }

  place = Place.drawn(sketch, :square)
  saves.keep(place)
  travel.go_to(place)
  end()
}
