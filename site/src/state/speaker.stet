// All of the page's sound goes through this port, so that a test can listen.
import browser

// The frequency is in hertz, and the delay and the length are in seconds.
pub port Speaker {
  play(frequency: F64, delay: F64, length: F64)

  // Stops every note, including those whose delay isn't over.
  hush() within forever
}

// A browser allows sound only after a click or a key press, so this is made for the first note.
var audio: AudioContext? = none

pub data BrowserSpeaker {}

pub BrowserSpeaker is Speaker {
  fn play(self, frequency: F64, delay: F64, length: F64) {
    if speaker.audio is none and window.supports("AudioContext") { speaker.audio = AudioContext() }
    context = speaker.audio else return
    start = context.current_time + delay
    tone = OscillatorNode(context, frequency: frequency, type: :sine)
    volume = GainNode(context, gain: 0.0)
    volume.gain.set_value_at_time(0.0, start)
    volume.gain.linear_ramp_to_value_at_time(0.12, start + 0.015)
    volume.gain.exponential_ramp_to_value_at_time(0.0005, start + length)
    tone.connect(volume)
    volume.connect(context.destination)
    tone.start(start)
    tone.stop(start + length)
  }

  fn hush(self) -> Speaker.hush {
    context = speaker.audio.take() else return :ok

    // This only fails for a context that's closed already, or whose page has gone.
    await context.close() catch _ {}
    :ok
  }
}
