// The studio organist, who plays a sting as each scene comes on.
import browser
import storage
import ../rules/bible { Beat }

// Each chord is in semitones above middle C.
const shock: List<List<Int>> = [[-9, 3, 7], [-12, 0, 3], [-6, 6, 9, 12]]
const romance: List<List<Int>> = [[-7, 5, 8], [-12, 4, 7, 11]]
const relief: List<List<Int>> = [[-5, 2, 7], [-5, 5, 11], [-12, 4, 7, 12]]
const intrigue: List<List<Int>> = [[-12, 0, 3], [-13, 2, 5, 8]]

live setting = storage.slot("organ", false)
pub live is_on = @setting.value

var audio: AudioContext? = none

pub fn toggle() {
  @setting.set(not @is_on)
  play(shock)
}

pub fn accompany(beat: Beat) { play(sting_for(beat)) }

fn sting_for(beat: Beat) -> List<List<Int>> {
  :scene(scene) = beat else return intrigue
  state = scene.event.gives else return relief
  if state.sidelines { shock } else if state.is_shared { romance } else { intrigue }
}

fn play(chords: [List<Int>]) {
  if not @is_on { return }
  if @audio is none and window.supports("AudioContext") { @audio = AudioContext() }
  context = @audio else return
  for position, chord in chords {
    seconds = if position == chords.size - 1 { 1.6 } else { 0.3 }
    for note in chord {
      sound(context, note, context.current_time + 0.28 * F64(position), seconds)
    }
  }
}

// Two pipes that are slightly out of tune beat against each other, which gives the wobble.
fn sound(context: AudioContext, semitones: Int, start: F64, seconds: F64) {
  volume = GainNode(context, gain: 0.0)
  volume.gain.set_value_at_time(0.0, start)
  volume.gain.linear_ramp_to_value_at_time(0.03, start + 0.03)
  volume.gain.linear_ramp_to_value_at_time(0.0, start + seconds)
  volume.connect(context.destination)
  for cents in [-10, 10, 1200] {
    pipe = OscillatorNode(
      context,
      frequency: 261.63,
      detune: F64(semitones * 100 + cents),
      type: :triangle,
    )
    pipe.connect(volume)
    pipe.start(start)
    pipe.stop(start + seconds)
  }
}
