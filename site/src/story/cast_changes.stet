// The ways to tell a change of cast: a write-out, a recast, or someone left behind by a death.
import ../rules/facts { State }

pub const walkouts: List<Text> = [
  "is cut from the episode and swears revenge.",
  "is written out, and takes it personally.",
  "loses a parking space at the studio, and will remember this.",
  "is left out of the opening credits, and glares at a vase until it breaks.",
  "is dropped from the script, and adds several names to a list.",
]

// These are for characters who are in no position to walk out.
pub const distant_walkouts: List<Text> = [
  "is written out, and somehow hears about it.",
  "is cut from the episode, and resents it from a great distance.",
  "is dropped from the script, and seethes as best one can in the circumstances.",
  "is left out of the opening credits. Somewhere, a fist clenches.",
  "gets no lines at all, and begins a very quiet grudge.",
]

pub const posthumous_walkouts: List<Text> = [
  "is written out and, though dead, is furious.",
  "leaves the cast, and does not rest in peace.",
  "is reduced to an oil portrait, whose eyes follow people resentfully.",
]

// In these, $survivor is whoever a death leaves behind. They may be in a coma or in prison
// themselves, so nothing here puts them on the set.
pub const widowings: List<Text> = [
  "$survivor is widowed, and will look devastating in black.",
  "This leaves $survivor widowed, and the most eligible mourner in Port Regret.",
  "$survivor, now widowed, is sent eleven casseroles and four proposals.",
]

pub const heartbreaks: List<Text> = [
  "The romance with $survivor is over, even by local standards.",
  "$survivor is left with a broken heart and half a locket.",
  "So ends the affair with $survivor, who is sent the motel bill.",
]

// A recast is told wherever it leaves the character, which may be nowhere near the set.
pub fn new_faces(sideline: State?) -> List<Text> {
  match sideline {
    some(:dead) => [
      "is still dead, but the oil portrait over the fireplace has an entirely different face.",
      "is still dead, but has a new face in the oil portrait, and the mourners agree that it’s a better likeness.",
      "is still dead, and gets a new face in the oil portrait. The coffin is let out four inches.",
    ]
    some(:missing) => [
      "is still missing, but the posters now show an entirely different face.",
      "is still missing, and has a new face on the posters, which may be why the search is going badly.",
      "is still missing, with a new face on every milk carton. The bloodhounds ask to start over.",
    ]
    some(:coma) => [
      "is still in a coma, with an entirely different face under the bandages.",
      "is still in a coma, but has a new face under the bandages, and lies there with far more range.",
      "is still in a coma, with a new face under the bandages and four more inches sticking out of the bed.",
    ]
    some(:jailed) => [
      "is still in prison, but the mug shot now has an entirely different face.",
      "is still in prison, with a new face in the mug shot. The warden counts heads and is satisfied.",
      "is still in prison, where a new face turns up in the mug shot and agrees to serve the rest.",
    ]
    else => [
      "returns with an entirely different face.",
      "is back, four inches taller and with a new face.",
      "comes home with a new face, and is told that the rest has done wonders.",
    ]
  }
}
