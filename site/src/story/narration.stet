// Tells one entry of the bible in a few sentences.
import ../rules/bible { Bible, Entry }
import ../rules/cast { Character }
import ../rules/facts { Fact, holds, is_sidelined, sideline_of }
import ./cast_changes {
  distant_walkouts, heartbreaks, new_faces, posthumous_walkouts, walkouts, widowings,
}
import ./phrases { statement }
import ./scripts { fill_in, scripts_for }

pub fn narrate(bible: Bible, position: Int) -> Text {
  (earlier, entry) = (bible.history[..position], bible.history[position])
  match entry.beat {
    :scene(scene) => {
      // The scripts are used in rotation, starting from one that differs from game to game.
      start = earlier.find_where(other => other.scene()?.event == scene.event) else position
      repeats = earlier.count(other => other.scene()?.event == scene.event)
      story = fill_in(in_rotation(scripts_for(scene.event), start + repeats), scene)
      deaths = earlier.count(other => other.scene()?.event.gives == :dead)
      ([story] + condolences(entry, deaths)).join(" ")
    }
    :cut(who) => walkout(who, entry.before, earlier.count(other => other.beat is :cut(_)))
    :recast(who, canceled) => {
      sideline = sideline_of(bible.likeness_after(who, position + 1).facts, who)
      recasts = earlier.count(other => other.beat is :recast(_, _))
      new_face = in_rotation(new_faces(sideline?.state), recasts)
      "{who.called} {new_face} It is never again mentioned that {statement(canceled, who)}."
    }
  }
}

// A sentence for each person whom a death leaves behind.
fn condolences(entry: Entry, count: Int) -> List<Text> {
  var sentences = List<Text>()
  spouse = entry.left_behind(:married)
  if spouse is some(survivor) {
    sentences.push(in_rotation(widowings, count).replace("$survivor", survivor.called))
  }

  if entry.left_behind(:in_love) is some(survivor) and survivor != spouse {
    sentences.push(in_rotation(heartbreaks, count).replace("$survivor", survivor.called))
  }

  sentences
}

fn walkout(who: Character, known: [Fact], count: Int) -> Text {
  choices = if holds(known, who, :dead) {
    posthumous_walkouts
  } else if is_sidelined(known, who) {
    distant_walkouts
  } else {
    walkouts
  }

  "{who.called} {in_rotation(choices, count)}"
}

pub fn in_rotation(choices: [Text], count: Int) -> Text { choices[count % choices.size] }
