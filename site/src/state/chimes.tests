import test_tabs
import ../geometry/placement { Placement }
import ../lakes/voyage { Stop }
import ../player { answers, open_game, play, save_finds, tally }
import ../rules/formation { Pose }
import ../search/survey { survey }

with test_tabs, Speaker = QuietSpeaker {}

data QuietSpeaker {}

QuietSpeaker is Speaker {
  fn play(self, _frequency: F64, _delay: F64, _length: F64) {}
  fn hush(self) -> Speaker.hush { :ok }
}

fn heard() -> List<F64> { Speaker.play.calls.map(call => call.args.frequency) }

test "sound can be turned off, and stays off" {
  tab = open_game()
  expect tab.attribute("Sound", "aria-pressed") == "true"
  tab.click("Sound")
  tab.reload()
  expect tab.attribute("Sound", "aria-pressed") == "false"
}

test "a muted page starts no note for a pin or a find, and does again once Sound is on" {
  tab = open_game()
  tab.click("Sound")
  tab.click("Pin Coral")
  expect tab.attribute("Pin Coral", "aria-pressed") == "true"
  play(tab, answers(Stop.nursery.lake())[0])
  expect tally(tab) == "Found 1 of 1 square" and heard() == []
  tab.click("Sound")
  tab.click("Pin Fern")
  expect heard() == [440.0]
}

test "only the find that completes a lake rings the longer tune" {
  set_time_limit(120s)
  tab = open_game("/?lake=manta")
  kites = survey(Stop.manta.lake()).entries.map(it => it.pose)
  save_finds(tab, :stop(:manta), kites[2..])
  uncharted = Pose { x: -882, y: -1043, step_x: 272, step_y: 1011 }
  for pose in [kites[0], kites[1], uncharted] {
    play(tab, Placement.of(pose).corners(:kite), formation: :kite)
  }

  tune: List<F64> = [392.0, 440.0, 523.25, 659.25]
  expect tally(tab) == "Found 7 of 7 kites" and heard() == tune + tune + [783.99, 1046.5] + tune
}

test "a near miss rings the usual tune when it's closed, and nothing when it's let go again" {
  tab = open_game()
  miss = Placement.of(Pose { x: -507, y: 623, step_x: -1829, step_y: 1344 }).corners(:square)
  for _ in 0..2 {
    play(tab, miss)
    expect heard() == [392.0, 440.0, 523.25, 659.25, 783.99, 1046.5]
  }
}

test "turning Sound off cuts a tune short" {
  tab = open_game()
  play(tab, answers(Stop.nursery.lake())[0])
  expect Speaker.play.calls.any(call => call.args.delay > 0.5) and Speaker.hush.calls.is_empty()
  tab.click("Sound")
  expect Speaker.hush.calls.size == 1
}

type Step = pin | toggle_sound | toggle_sound_in_another_tab

test "however Sound goes off, the speaker is hushed after its last note, and only then" {
  set_time_limit(180s)
  tab = open_game()
  var is_on = true, is_ringing = false
  for step in [Step.pin, each(Step.all), each(Step.all), :pin] {
    (notes_before, hushes_before) = (heard().size, Speaker.hush.calls.size)
    if step != :pin { is_on = not is_on }
    match step {
      :pin => {
        tab.click("Regroup")
        tab.click("Pin Coral")
      }
      :toggle_sound => tab.click("Sound")
      :toggle_sound_in_another_tab => tab.store(:local, "muted", "{not is_on}")
    }

    (has_rung, was_hushed) = (heard().size > notes_before, Speaker.hush.calls.size > hushes_before)
    is_ringing = has_rung or (is_ringing and not was_hushed)
    expect has_rung == (is_on and step == :pin)
    expect if is_on { not was_hushed } else { not is_ringing }
  }
}
