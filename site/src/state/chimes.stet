// The page's sounds, which are soft bells on a pentatonic scale.
import browser
import storage
import ../rules/formation { Eel }

// Each eel has a note of its own, in hertz.
const notes = [392.0, 440.0, 523.25, 659.25]

live muting = storage.slot("muted", false)
pub live is_muted = @muting.value

// A browser allows sound only after a click or a key press, so this is made for the first note.
var audio: AudioContext? = none

pub fn toggle_muting() { @muting.set(not @is_muted) }

pub fn ring_pin(eel: Eel) { ring(notes[eel], length: 0.4) }

pub fn ring_find(completes_lake: Bool) {
  tune = if completes_lake { notes.list() + [783.99, 1046.5] } else { notes.list() }
  for i, note in tune { ring(note, delay: 0.11 * F64(i), length: 2.0) }
}

fn ring(frequency: F64, delay: F64 = 0.0, length: F64 = 1.0) {
  if @is_muted { return }
  if @audio is none and window.supports("AudioContext") { @audio = AudioContext() }
  context = @audio else return
  start = context.current_time + delay
  tone = OscillatorNode(context, frequency: frequency, type: :sine)
  volume = GainNode(context, gain: 0.0)
  volume.gain.set_value_at_time(0.0, start)
  volume.gain.linear_ramp_to_value_at_time(0.12, start + 0.015)
  volume.gain.exponential_ramp_to_value_at_time(0.0005, start + length)
  tone.connect(volume)
  volume.connect(context.destination)
  tone.start(start)
  tone.stop(start + length)
}
