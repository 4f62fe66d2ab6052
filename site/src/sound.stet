// The sounds of the workshop, which are all made from short tones.
import browser
import storage
import ./stroke { Stroke }

live setting = storage.slot("muted", false)
pub live is_muted = @setting.value

// A browser allows sound only after a click or a key press, so this is made for the first tone.
var audio: AudioContext? = none

pub fn toggle() { @setting.set(not @is_muted) }

// The pestle knocks, and then each lump cracks, the larger ones at a lower pitch.
pub fn strike(stroke: Stroke) {
  tone(110.0, delay: 0.08, length: 0.14, volume: 0.3)
  for at in 0..stroke.before.columns.size {
    lump = stroke.broken(at) else continue
    pitch = 2600.0 / F64(lump.size).sqrt()
    for overtone in [1.0, 1.47, 2.31] {
      tone(pitch * overtone, delay: 0.09 + 0.025 * F64(at), length: 0.06, volume: 0.07)
    }
  }
}

pub fn land(stroke: Stroke) {
  (before, after) = (stroke.before, stroke.after)
  notes: List<F64> = match after.outcome() {
    :filled => [523.25, 659.25, 783.99, 1046.5]
    :spoiled | :stuck => [196.0, 146.83]
    :grinding => if after.columns.sum(it => it.pigment()) > before.columns.sum(it => it.pigment()) {
      [1318.5]
    } else {
      []
    }
  }

  for at, note in notes { tone(note, delay: 0.11 * F64(at), length: 0.7, volume: 0.1) }
}

// The times are in seconds.
fn tone(frequency: F64, delay: F64, length: F64, volume: F64) {
  if @is_muted { return }
  if @audio is none and window.supports("AudioContext") { @audio = AudioContext() }
  context = @audio else return
  start = context.current_time + delay
  wave = OscillatorNode(context, frequency: frequency, type: :triangle)
  fade = GainNode(context)
  fade.gain.set_value_at_time(volume, start)
  fade.gain.exponential_ramp_to_value_at_time(0.001, start + length)
  wave.connect(fade)
  fade.connect(context.destination)
  wave.start(start)
  wave.stop(start + length)
}
