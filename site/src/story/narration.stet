// Tells one entry of the bible in a few sentences.
import ../rules/bible { Bible, Entry }
import ../rules/cast { Character }
import ../rules/continuity { Scene }
import ../rules/facts { Fact, State, holds, is_sidelined, sideline_of }
import ./phrases { statement }
import ./scripts { scripts_for }

const walkouts: List<Text> = [
  "is cut from the episode and swears revenge.",
  "is written out, and takes it personally.",
  "loses a parking space at the studio, and will remember this.",
  "is left out of the opening credits, and glares at a vase until it breaks.",
  "is dropped from the script, and adds several names to a list.",
]

// These are for characters who are in no position to walk out.
const distant_walkouts: List<Text> = [
  "is written out, and somehow hears about it.",
  "is cut from the episode, and resents it from a great distance.",
  "is dropped from the script, and seethes as best one can in the circumstances.",
  "is left out of the opening credits. Somewhere, a fist clenches.",
  "gets no lines at all, and begins a very quiet grudge.",
]

const posthumous_walkouts: List<Text> = [
  "is written out and, though dead, is furious.",
  "leaves the cast, and does not rest in peace.",
  "is reduced to an oil portrait, whose eyes follow people resentfully.",
]

// In these, $survivor is whoever a death leaves behind. They may be in a coma or in prison
// themselves, so nothing here puts them on the set.
const widowings: List<Text> = [
  "$survivor is widowed, and will look devastating in black.",
  "This leaves $survivor widowed, and the most eligible mourner in Port Regret.",
  "$survivor, now widowed, is sent eleven casseroles and four proposals.",
]

const heartbreaks: List<Text> = [
  "The romance with $survivor is over, even by local standards.",
  "$survivor is left with a broken heart and half a locket.",
  "So ends the affair with $survivor, who is sent the motel bill.",
]

// A recast is told wherever it leaves the character, which may be nowhere near the set.
fn new_faces(sideline: State?) -> List<Text> {
  match sideline {
    some(:dead) => [
      "is still dead, but the oil portrait over the fireplace has an entirely different face.",
      "is still dead, but has a new face in the oil portrait, and the mourners agree that it’s a better likeness.",
      "is still dead, and gets a new face in the oil portrait. The coffin is let out four inches.",
    ]
    some(:missing) => [
      "is still missing, but the posters now show an entirely different face.",
      "is still missing, and has a new face on the posters, which may be why the search is going badly.",
      "is still missing, with a new face on every milk carton. The bloodhounds ask to start over.",
    ]
    some(:coma) => [
      "is still in a coma, with an entirely different face under the bandages.",
      "is still in a coma, but has a new face under the bandages, and lies there with far more range.",
      "is still in a coma, with a new face under the bandages and four more inches sticking out of the bed.",
    ]
    some(:jailed) => [
      "is still in prison, but the mug shot now has an entirely different face.",
      "is still in prison, with a new face in the mug shot. The warden counts heads and is satisfied.",
      "is still in prison, where a new face turns up in the mug shot and agrees to serve the rest.",
    ]
    else => [
      "returns with an entirely different face.",
      "is back, four inches taller and with a new face.",
      "comes home with a new face, and is told that the rest has done wonders.",
    ]
  }
}

pub fn narrate(bible: Bible, position: Int) -> Text {
  (earlier, entry) = (bible.history[..position], bible.history[position])
  match entry.beat {
    :scene(scene) => {
      // The scripts are used in rotation, starting from one that differs from game to game.
      start = earlier.find_where(other => other.scene()?.event == scene.event) else position
      repeats = earlier.count(other => other.scene()?.event == scene.event)
      story = fill_in(in_rotation(scripts_for(scene.event), start + repeats), scene)
      deaths = earlier.count(other => other.scene()?.event.gives == :dead)
      ([story] + condolences(entry, deaths)).join(" ")
    }
    :cut(who) => walkout(who, entry.before, earlier.count(other => other.beat is :cut(_)))
    :recast(who, canceled) => {
      sideline = sideline_of(bible.likeness_after(who, position + 1).facts, who)
      recasts = earlier.count(other => other.beat is :recast(_, _))
      new_face = in_rotation(new_faces(sideline?.state), recasts)
      "{who.called} {new_face} It is never again mentioned that {statement(canceled, who)}."
    }
  }
}

// A sentence for each person whom a death leaves behind.
fn condolences(entry: Entry, count: Int) -> List<Text> {
  var sentences = List<Text>()
  spouse = entry.left_behind(:married)
  if spouse is some(survivor) {
    sentences.push(in_rotation(widowings, count).replace("$survivor", survivor.called))
  }

  if entry.left_behind(:in_love) is some(survivor) and survivor != spouse {
    sentences.push(in_rotation(heartbreaks, count).replace("$survivor", survivor.called))
  }

  sentences
}

fn walkout(who: Character, known: [Fact], count: Int) -> Text {
  choices = if holds(known, who, :dead) {
    posthumous_walkouts
  } else if is_sidelined(known, who) {
    distant_walkouts
  } else {
    walkouts
  }

  "{who.called} {in_rotation(choices, count)}"
}

pub fn in_rotation(choices: [Text], count: Int) -> Text { choices[count % choices.size] }

fn fill_in(script: Str, scene: Scene) -> Text {
  pronouns = scene.lead.pronouns
  script
    .replace("$lead", scene.lead.called)
    .replace("$costar", scene.costar?.called else "")
    .replace("$they", pronouns.they)
    .replace("$their", pronouns.their)
}
