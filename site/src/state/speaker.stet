// The browser's sound. It's behind a port so that a test can hear what's played.
import browser

pub port Speaker {
  // A browser allows no sound until the page has had a click or a key press.
  is_allowed() -> Bool

  // Each chord is in semitones above middle C.
  play(chords: [List<Int>])
}

pub data WebAudio {}

var audio: AudioContext? = none

pub WebAudio is Speaker {
  fn is_allowed(self) -> Bool { navigator.user_activation.has_been_active }

  fn play(self, chords: [List<Int>]) {
    if speaker.audio is none and window.supports("AudioContext") { speaker.audio = AudioContext() }
    context = speaker.audio else return
    for position, chord in chords {
      seconds = if position == chords.size - 1 { 1.6 } else { 0.3 }
      for note in chord {
        sound(context, note, context.current_time + 0.28 * F64(position), seconds)
      }
    }
  }
}

// Two pipes that are slightly out of tune beat against each other, which gives the wobble.
fn sound(context: AudioContext, semitones: Int, start: F64, seconds: F64) {
  volume = GainNode(context, gain: 0.0)
  volume.gain.set_value_at_time(0.0, start)
  volume.gain.linear_ramp_to_value_at_time(0.03, start + 0.03)
  volume.gain.linear_ramp_to_value_at_time(0.0, start + seconds)
  volume.connect(context.destination)
  for cents in [-10, 10, 1200] {
    pipe = OscillatorNode(
      context,
      frequency: 261.63,
      detune: F64(semitones * 100 + cents),
      type: :triangle,
    )
    pipe.connect(volume)
    pipe.start(start)
    pipe.stop(start + seconds)
  }
}
