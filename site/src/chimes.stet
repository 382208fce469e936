// A glassy note for each band that sets, climbing as the crust does.
import browser
import storage

// Semitones in a pentatonic scale, in which no two notes clash.
const scale = [0, 2, 4, 7, 9]

live preference = storage.slot("salt-dress-sound", true)
pub live is_on = @preference.value

// A browser allows sound only after a click or a key press, so this is made for the first note.
var audio: AudioContext? = none

pub fn toggle() { @preference.set(not @is_on) }

// The hem's band is number 0.
pub fn ring(band: Int) {
  if not @is_on or not Speaker.is_allowed() { return }
  Speaker.play(220.0 * (F64(12 * (band / scale.size) + scale[band % scale.size]) / 12.0).exp2())
}

pub port Speaker {
  // A browser holds back all sound until the first click, tap or key.
  is_allowed() -> Bool
  play(frequency: F64)
}

pub data BrowserSpeaker {}

pub BrowserSpeaker is Speaker {
  fn is_allowed(self) -> Bool {
    not window.supports("UserActivation") or navigator.user_activation.has_been_active
  }

  fn play(self, frequency: F64) { play_note(frequency) }
}

fn play_note(frequency: F64) {
  if @audio is none and window.supports("AudioContext") { @audio = AudioContext() }
  context = @audio else return
  strike(context, frequency, 0.09, 1.6)
  strike(context, frequency * 2.76, 0.02, 0.5)
}

fn strike(context: AudioContext, frequency: F64, loudness: F64, seconds: F64) {
  now = context.current_time
  tone = OscillatorNode(context, frequency: frequency, type: :sine)
  volume = GainNode(context)
  volume.gain.set_value_at_time(0.0, now)
  volume.gain.linear_ramp_to_value_at_time(loudness, now + 0.005)
  volume.gain.exponential_ramp_to_value_at_time(0.0005, now + seconds)
  tone.connect(volume)
  volume.connect(context.destination)
  tone.start(now)
  tone.stop(now + seconds)
}
