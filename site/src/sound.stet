// The page's sounds, which are all made of sliding tones.
import browser
import storage
import ./rules/call { Echo }
import ./rules/hunt { Hunt }
import ./rules/position { Move }

live setting = storage.slot("herring-sound", true)
pub live is_on = @setting.value

// A browser allows sound only after a click or a key press, so this is made for the first tone.
var audio: AudioContext? = none

pub fn toggle() { @setting.set(not @is_on) }

// Plays a move that has just been made in this hunt.
pub fn play(move: Move, hunt: Hunt) {
  if not @is_on { return }
  match move {
    :call => if hunt.position.cloud.last_sounding() is some(heard) { sing(heard.answer.echo) }
    :swim(_) => tone(0.0, 0.6, 130.0, 80.0)
    :lunge(_) => tone(0.0, 0.7, 70.0, 220.0)
    :blow(_) => for i, pitch in [420.0, 610.0, 350.0, 720.0, 500.0, 830.0] {
      tone(0.07 * F64(i), 0.09, pitch, pitch * 1.7)
    }
  }

  match hunt.outcome {
    some(:caught) => for i, pitch in [392.0, 494.0, 587.0, 784.0] {
      tone(0.6 + 0.14 * F64(i), 1.0, pitch, pitch)
    }
    some(_) => tone(1.0, 1.6, 260.0, 110.0)
    none => return
  }
}

// The nearer the school is, the sooner and the higher its echo comes back.
fn sing(echo: Echo) {
  tone(0.0, 0.9, 140.0, 330.0)
  tone(0.05, 0.7, 283.0, 590.0)
  (delay, pitch) = match echo {
    :near => (0.45, 1175.0)
    :middling => (0.65, 784.0)
    :far => (0.9, 523.0)
  }

  tone(delay, 0.4, pitch, pitch)
}

// The times are in seconds, and the pitches in hertz.
fn tone(delay: F64, length: F64, first_pitch: F64, last_pitch: F64) {
  if @audio is none and window.supports("AudioContext") { @audio = AudioContext() }
  context = @audio else return
  start = context.current_time + delay

  voice = OscillatorNode(context, type: :sine)
  voice.frequency.set_value_at_time(first_pitch, start)
  voice.frequency.exponential_ramp_to_value_at_time(last_pitch, start + length * 0.7)

  volume = GainNode(context, gain: 0.0)
  volume.gain.set_value_at_time(0.0, start)
  volume.gain.linear_ramp_to_value_at_time(0.1, start + length * 0.2)
  volume.gain.exponential_ramp_to_value_at_time(0.001, start + length)

  voice.connect(volume)
  volume.connect(context.destination)
  voice.start(start)
  voice.stop(start + length)
}
