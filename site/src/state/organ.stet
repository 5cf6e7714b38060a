// The studio organist, who plays a sting as each scene comes on.
import storage
import ../rules/bible { Beat }
import ./speaker { Speaker }

// Each chord is in semitones above middle C.
const shock: List<List<Int>> = [[-9, 3, 7], [-12, 0, 3], [-6, 6, 9, 12]]
const romance: List<List<Int>> = [[-7, 5, 8], [-12, 4, 7, 11]]
const relief: List<List<Int>> = [[-5, 2, 7], [-5, 5, 11], [-12, 4, 7, 12]]
const intrigue: List<List<Int>> = [[-12, 0, 3], [-13, 2, 5, 8]]

live setting = storage.slot("organ", false)
pub live is_on = @setting.value

pub fn toggle() {
  @setting.set(not @is_on)
  play(shock)
}

pub fn accompany(beat: Beat) { play(sting_for(beat)) }

fn sting_for(beat: Beat) -> List<List<Int>> {
  :scene(scene) = beat else return intrigue
  state = scene.event.gives else return relief
  if state.sidelines { shock } else if state.is_shared { romance } else { intrigue }
}

fn play(chords: [List<Int>]) {
  if @is_on and Speaker.is_allowed() { Speaker.play(chords) }
}
