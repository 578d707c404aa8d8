// The page's sounds, which are soft bells on a pentatonic scale.
import storage
import ../rules/formation { Eel }
import ./speaker { Speaker }

// Each eel has a note of its own, in hertz.
const notes = [392.0, 440.0, 523.25, 659.25]

live muting = storage.slot("muted", false)
pub live is_muted = @muting.value

// A tune may be under way when Sound is turned off, here or in another tab.
task fall_silent {
  run while @is_muted

  _ = await Speaker.hush()
}

pub fn toggle_muting() { @muting.set(not @is_muted) }

pub fn ring_pin(eel: Eel) { ring(notes[eel], length: 0.4) }

pub fn ring_find(completes_lake: Bool) {
  tune = if completes_lake { notes.list() + [783.99, 1046.5] } else { notes.list() }
  for i, note in tune { ring(note, delay: 0.11 * F64(i), length: 2.0) }
}

fn ring(frequency: F64, delay: F64 = 0.0, length: F64 = 1.0) {
  if @is_muted { return }
  Speaker.play(frequency, delay, length)
}
