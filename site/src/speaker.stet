// Small sounds. A ladder runs down a scale and the hook climbs it, and pulled stitches pop.
import browser
import ./change { Change }

const pentatonic = [0, 2, 4, 7, 9]

// A speaker makes no sound until it has been woken.
pub port Speaker {
  wake()
  sound(change: Change)
}

pub data BrowserSpeaker {}

pub BrowserSpeaker is Speaker {
  fn wake(self) { wake_audio() }
  fn sound(self, change: Change) { play(change) }
}

var audio: AudioContext? = none

fn wake_audio() {
  if not window.supports("AudioContext") { return }
  if @audio is none { @audio = AudioContext() }
  resume()
}

action resume() {
  restart if running

  context = @audio else return

  // If the browser refuses, the page stays quiet and the next press asks again.
  if context.state == :suspended {
    await context.resume() catch _ { return }
  }
}

fn play(change: Change) {
  context = @audio else return
  if context.state != :running { return }
  match change.kind {
    :dropped => blip(context, note(change.row), glide: 0.94, seconds: 0.12)
    :hooked => blip(context, note(change.row), glide: 1.0, seconds: 0.22)
    :pulled => blip(context, 420.0 + F64(Random.below(260)), glide: 0.3, seconds: 0.055)
    :knitted_back => blip(context, 900.0 + F64(Random.below(300)), glide: 1.3, seconds: 0.025)
  }
}

// A frequency that rises by a step of the scale every other row.
fn note(row: Size) -> F64 {
  step = row / 2
  semitones = step / pentatonic.size * 12 + pentatonic[step % pentatonic.size]
  147.0 * (F64(semitones) / 12.0).exp2()
}

fn blip(context: AudioContext, frequency: F64, glide: F64 = 1.0, seconds: F64 = 0.1) {
  now = context.current_time
  tone = OscillatorNode(context, type: :sine)
  tone.frequency.set_value_at_time(frequency, now)
  tone.frequency.exponential_ramp_to_value_at_time(frequency * glide, now + seconds)
  volume = GainNode(context)
  volume.gain.set_value_at_time(0.001, now)
  volume.gain.exponential_ramp_to_value_at_time(0.09, now + 0.004)
  volume.gain.exponential_ramp_to_value_at_time(0.001, now + seconds)
  tone.connect(volume)
  volume.connect(context.destination)
  tone.start(now)
  tone.stop(now + seconds)
}
