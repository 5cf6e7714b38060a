// The words around a recap: its title, the questions that it leaves open, and the season's award.
import ../rules/board { Board }
import ../rules/cast { Character }
import ../rules/continuity { Scene }
import ../rules/episode { Episode }
import ../rules/events { Event }
import ../rules/facts { Fact, is_sidelined, sideline_of }
import ../rules/season { episodes_for }
import ../rules/names { reads_as_you }
import ./phrases { listed }
import ./recap { write_recap }

const most_cliffhangers = 3

// In a title's form, $lead stands for a name.
table form_of(event: Event) -> Str {
  :kiss or :wedding or :elopement            => "To Have and to Hold $lead"
  :jilted or :divorce                        => "$lead’s Heart, Contested"
  :inheritance or :blackmail or :takeover    => "The Price of $lead"
  :dark_secret or :secret_baby or :flashback => "What $lead Knew"
  :slap or :revenge                          => "Hell Hath No $lead"
  :evil_twin or :unmasking or :framed        => "One $lead Too Many"
  :amnesia or :washed_ashore                 => "A Stranger Called $lead"
  :staircase or :awakening                   => "While $lead Was Sleeping"
  :disappearance or :abduction or :jailbreak => "Gone with the $lead"
  :entrance                                  => "Guess Who’s $lead"
  :arrest or :witness                        => "The People v. $lead"
  :poison or :clifftop or :funeral           => "Requiem for $lead"
  :resurrection                              => "$lead Only Lives Twice"
}

// `earlier` has the season's episodes before this board's.
pub fn title_of(board: Board, earlier: [Episode]) -> Text {
  var used = List<Text>()
  for episode in earlier {
    if namesake(episode.board.scenes(), used) is some(scene) { used.push(form_of(scene.event)) }
  }

  scene = namesake(board.scenes(), used) else return "Dead Air"
  form_of(scene.event).replace("$lead", scene.lead.called)
}

// The scene that an episode is named after, once these forms of title have been used.
fn namesake(scenes: [Scene], used: [Text]) -> Scene? {
  claim (result is none) == scenes.is_empty()

  // A form is repeated only if every scene would repeat one.
  claim if result is some(named) and used.has(form_of(named.event)) {
    every scene in scenes { used.has(form_of(scene.event)) }
  }

  // No scene that's as fresh is rated higher.
  claim if result is some(named) {
    scenes.has(named) and every scene in scenes {
      if used.has(form_of(scene.event)) == used.has(form_of(named.event)) {
        scene.event.ratings <= named.event.ratings
      }
    }
  }

  fresh = scenes.filter(scene => not used.has(form_of(scene.event)))
  if fresh.max_by(scene => scene.event.ratings) is some(best) { return best }
  scenes.max_by(scene => scene.event.ratings)
}

pub fn cliffhangers(board: Board) -> List<Text> {
  loose_ends(board.bible.facts).map(question_about)
}

// The facts to ask about. It starts from the newest, which are the freshest in viewers' minds.
fn loose_ends(known: [Fact]) -> List<Fact> {
  claim result.size <= 3 and every fact in result { known.has(fact) }
  claim if known.last() is some(last) and last.partner is none {
    result.first() is some(first) and first.is_about(last.who)
  }

  // Nothing is asked about someone who's gone, alone or in a couple, but what became of them.
  claim every fact in result {
    every other in known {
      if other.state.sidelines and fact.is_about(other.who) { fact.state.sidelines }
    }
  }

  // No form of question comes up twice, and nor does any person.
  claim every later, fact in result {
    every other in result[..later] {
      fact.state != other.state
        and every who: Character { not (fact.is_about(who) and other.is_about(who)) }
    }
  }

  var newest = List<Fact>()
  for fact in reverse known {
    topic = topic_for(fact, known) else continue
    if not newest.any(other => repeats(topic, other)) { newest.push(topic) }
  }

  newest.truncate(most_cliffhangers)
  newest
}

// Any news of someone who's gone raises the question of what became of them. A couple raises none
// while either is gone.
fn topic_for(fact: Fact, known: [Fact]) -> Fact? {
  partner = fact.partner else return sideline_of(known, fact.who) else fact
  if is_sidelined(known, fact.who) or is_sidelined(known, partner) { none } else { fact }
}

fn repeats(fact: Fact, other: Fact) -> Bool {
  other.state == fact.state
    or other.is_about(fact.who)
    or (fact.partner is some(partner) and other.is_about(partner))
}

fn question_about(fact: Fact) -> Text {
  (name, partner) = (fact.who.called, fact.partner?.called else "")
  match fact.state {
    :dead => "Is {name} really dead, or just renegotiating?"
    :missing => "Where is {name}?"
    :coma => "Did {name}’s finger just move?"
    :jailed => "Can any prison hold {name}?"
    :amnesia => "Will {name} remember any of this?"
    :secret => "What is {name} hiding?"
    :rich => "Who is in {name}’s will?"
    :grudge => "Why is {name} smiling like that?"
    :twin => "Was that even the real {name}?"
    :in_love => "Will {name} and {partner} ever shut a door?"
    :married => "Can {name} and {partner} stay married until Monday?"
  }
}

pub fn sign_off(episode: Episode) -> Text {
  is_finale = episode.number == episodes_for(episode.writer_count())
  if is_finale { "Find out next season." } else { "Tune in tomorrow." }
}

// The whole recap, to paste somewhere else.
pub fn plain_text(episode: Episode, earlier: [Episode]) -> Text {
  title = title_of(episode.board, earlier)
  var parts: List<Text> = ["As the Deck Turns, episode {episode.number}: {title}"]
  for paragraph in write_recap(episode.board) {
    parts.push(paragraph.lines.map(line => "{line.lead_in} {line.text}").join(" "))
  }

  parts.push("{cliffhangers(episode.board).join(" ")} {sign_off(episode)}")
  parts.join("\n\n")
}

pub fn verdict(winners: [Text]) -> Text {
  verb = match winners {
    [name] if reads_as_you(name) => "win"
    [_] => "wins"
    else => "share"
  }

  "{listed(winners, "and")} {verb} the Golden Soap Dish!"
}

expect verdict(["You"]) == "You win the Golden Soap Dish!"
expect verdict(["Sal"]) == "Sal wins the Golden Soap Dish!"
expect verdict(["You", "Marge"]) == "You and Marge share the Golden Soap Dish!"
