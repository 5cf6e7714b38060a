// How a recap closes: the questions that it leaves open, and its sign-off.
import ../rules/board { Board }
import ../rules/cast { Character }
import ../rules/episode { Episode }
import ../rules/facts { Fact, is_sidelined, sideline_of }
import ../rules/season { episodes_for }

const most_cliffhangers = 3

pub fn cliffhangers(board: Board) -> List<Text> {
  loose_ends(board.bible.facts).map(question_about)
}

// The facts to ask about. It starts from the newest, which are the freshest in viewers' minds.
fn loose_ends(known: [Fact]) -> List<Fact> {
  claim result.size <= 3 and every fact in result { known.has(fact) }
  claim if known.last() is some(last) and last.partner is none {
    result.first() is some(first) and first.is_about(last.who)
  }

  // Nothing is asked about someone who's gone, alone or in a couple, but what became of them.
  claim every fact in result {
    every other in known {
      if other.state.sidelines and fact.is_about(other.who) { fact.state.sidelines }
    }
  }

  // No form of question comes up twice, and nor does any person.
  claim every later, fact in result {
    every other in result[..later] {
      fact.state != other.state
        and every who: Character { not (fact.is_about(who) and other.is_about(who)) }
    }
  }

  var newest = List<Fact>()
  for fact in reverse known {
    topic = topic_for(fact, known) else continue
    if not newest.any(other => repeats(topic, other)) { newest.push(topic) }
  }

  newest.truncate(most_cliffhangers)
  newest
}

// Any news of someone who's gone raises the question of what became of them. A couple raises none
// while either is gone.
fn topic_for(fact: Fact, known: [Fact]) -> Fact? {
  partner = fact.partner else return sideline_of(known, fact.who) else fact
  if is_sidelined(known, fact.who) or is_sidelined(known, partner) { none } else { fact }
}

fn repeats(fact: Fact, other: Fact) -> Bool {
  other.state == fact.state
    or other.is_about(fact.who)
    or (fact.partner is some(partner) and other.is_about(partner))
}

fn question_about(fact: Fact) -> Text {
  (name, partner) = (fact.who.called, fact.partner?.called else "")
  match fact.state {
    :dead => "Is {name} really dead, or just renegotiating?"
    :missing => "Where is {name}?"
    :coma => "Did {name}’s finger just move?"
    :jailed => "Can any prison hold {name}?"
    :amnesia => "Will {name} remember any of this?"
    :secret => "What is {name} hiding?"
    :rich => "Who is in {name}’s will?"
    :grudge => "Why is {name} smiling like that?"
    :twin => "Was that even the real {name}?"
    :in_love => "Will {name} and {partner} ever shut a door?"
    :married => "Can {name} and {partner} stay married until Monday?"
  }
}

pub fn sign_off(episode: Episode) -> Text {
  is_finale = episode.number == episodes_for(episode.writer_count())
  if is_finale { "Find out next season." } else { "Tune in tomorrow." }
}
