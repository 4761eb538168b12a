// Small noises, made of sliding tones. They're off until someone asks for them.
import browser
import ./block { Spurt }

// A browser allows sound only after a click or a key press, so this is made when it's turned on.
var audio: AudioContext? = none
pub var is_on = false

pub fn toggle() {
  if @audio is none and window.supports("AudioContext") { @audio = AudioContext() }
  @is_on = not @is_on
  squirt()
}

pub fn squirt() { slide(110.0, 260.0, seconds: 0.25, volume: 0.2) }

pub fn wobble() {
  for swing in 0..5 {
    (from, to) = if swing % 2 == 0 { (120.0, 210.0) } else { (200.0, 115.0) }
    slide(from, to, seconds: 0.22, volume: 0.3 / F64(swing + 1), delay: 0.15 * F64(swing))
  }
}

// A pentatonic scale, so that any notes sound well together.
const chimes = [1046.5, 1174.7, 1318.5, 1568.0, 1760.0, 2093.0]

// Only some drops are heard, or an eruption would be a buzz.
pub fn splash(spurt: Spurt) {
  if not @is_on or Random.below(3) != 0 { return }
  if spurt.drop.glitter > 0 {
    note = chimes[Random.below(chimes.size)]
    slide(note, note, seconds: 0.5, volume: 0.04)
  } else {
    slide(180.0 + F64(Random.below(120)), 520.0, seconds: 0.08, volume: 0.1)
  }
}

pub fn fanfare() {
  for i, note in [523.3, 659.3, 784.0, 1046.5] {
    slide(note, note, seconds: 0.7, volume: 0.14, delay: 0.11 * F64(i))
  }
}

fn slide(from: F64, to: F64, seconds: F64 = 0.2, volume: F64 = 0.1, delay: F64 = 0.0) {
  if not @is_on { return }
  context = @audio else return
  start = context.current_time + delay
  tone = OscillatorNode(context, type: :sine)
  tone.frequency.set_value_at_time(from, start)
  tone.frequency.exponential_ramp_to_value_at_time(to, start + seconds)
  loudness = GainNode(context)
  loudness.gain.set_value_at_time(0.001, start)
  loudness.gain.exponential_ramp_to_value_at_time(volume, start + 0.01)
  loudness.gain.exponential_ramp_to_value_at_time(0.001, start + seconds)
  tone.connect(loudness)
  loudness.connect(context.destination)
  tone.start(start)
  tone.stop(start + seconds)
}
