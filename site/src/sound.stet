// The children's voices, which are hummed, and the sounds that end a round.
import browser
import icons { Icon }
import ./profile
import ./rules/question { Exchange }

// A browser allows sound only after a click or a key press, so this is made for the first note.
var audio: AudioContext? = none

// Each child has a pitch. A yes rises, and a no has the tune of "I dunno".
pub fn hum(exchange: Exchange) {
  pitch = 330.0 + 45.0 * F64(Int(exchange.question.asked))
  tune: List<F64> = if exchange.knew { [1.0, 1.5] } else { [1.0, 1.26, 0.89] }
  for beat, ratio in tune {
    play(pitch * ratio, delay: 0.2 + 0.13 * F64(beat), length: 0.2)
  }
}

pub fn cheer() {
  for beat, pitch in [392.0, 523.0, 659.0, 784.0, 1047.0] {
    play(pitch, delay: 0.11 * F64(beat), length: 0.5)
  }
}

// These pitches clash as a tin's do, and they wait for Pip's foot.
pub fn clang() {
  for pitch in [311.0, 587.0, 843.0, 1290.0] { play(pitch, delay: 0.8, length: 0.7) }
}

fn play(pitch: F64, delay: F64 = 0.0, length: F64 = 0.2) {
  if not profile.wants_sound { return }
  if @audio is none and window.supports("AudioContext") { @audio = AudioContext() }
  context = @audio else return
  start = context.current_time + delay
  tone = OscillatorNode(context, frequency: pitch, type: :triangle)
  volume = GainNode(context)
  volume.gain.set_value_at_time(0.1, start)
  volume.gain.exponential_ramp_to_value_at_time(0.001, start + length)
  tone.connect(volume)
  volume.connect(context.destination)
  tone.start(start)
  tone.stop(start + length)
}

pub view SoundButton() {
  <button
    class="ghost icon"
    aria-label="Sound"
    aria-pressed={profile.wants_sound}
    data-tip="Sound"
    on.click={profile.set_wants_sound(not profile.wants_sound)}
  >
    <Icon name={if profile.wants_sound { icons.volume_2 } else { icons.volume_x }}/>
  </button>
}
