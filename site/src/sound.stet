// The click of the putter, the knock of a wall and the chime of the hole.
import browser
import storage

live muting = storage.slot("muted", false)
pub live is_muted = @muting.value

// A browser allows sound only after a click or a key press, so this is made for the first putt.
var audio: AudioContext? = none

pub fn toggle() { @muting.set(not @is_muted) }

pub fn strike(power: Int) {
  ring(1250.0, 0.05 + F64(power) / 700.0, 0.07)
  ring(340.0, 0.08 + F64(power) / 500.0, 0.09)
}

pub fn knock(speed: Int) {
  ring(170.0 + F64(speed) / 70.0, min(0.03 + F64(speed) / 40_000.0, 0.3), 0.11)
}

pub fn chime() {
  ring(130.0, 0.3, 0.2)
  for i, pitch in [523.25, 659.25, 783.99, 1046.5] {
    ring(pitch, 0.09, 1.4, delay: 0.3 + 0.13 * F64(i))
  }
}

fn ring(frequency: F64, loudness: F64, seconds: F64, delay: F64 = 0.0) {
  if @is_muted { return }
  if @audio is none and window.supports("AudioContext") { @audio = AudioContext() }
  context = @audio else return
  start = context.current_time + delay
  tone = OscillatorNode(context, frequency: frequency, type: :triangle)
  volume = GainNode(context)
  volume.gain.set_value_at_time(loudness, start)
  volume.gain.exponential_ramp_to_value_at_time(0.001, start + seconds)
  tone.connect(volume)
  volume.connect(context.destination)
  tone.start(start)
  tone.stop(start + seconds)
}
