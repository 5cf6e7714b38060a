// An episode's title, and the questions that it leaves viewers with.
import ../rules/board { Board }
import ../rules/facts { Fact }

const most_cliffhangers = 3

// An episode is named after its highest-rated scene.
pub fn title_of(board: Board) -> Text {
  scene = board.scenes().max_by(scene => scene.event.ratings) else return "Dead Air"
  name = scene.lead.called
  match scene.event {
    :kiss | :wedding | :elopement => "To Have and to Hold {name}"
    :jilted | :divorce => "{name}’s Heart, Contested"
    :inheritance | :blackmail | :takeover => "The Price of {name}"
    :dark_secret | :secret_baby | :flashback => "What {name} Knew"
    :slap | :revenge => "Hell Hath No {name}"
    :evil_twin | :unmasking | :framed => "One {name} Too Many"
    :amnesia | :washed_ashore => "A Stranger Called {name}"
    :staircase | :awakening => "While {name} Was Sleeping"
    :disappearance | :abduction | :jailbreak => "Gone with the {name}"
    :entrance => "Guess Who’s {name}"
    :arrest | :witness => "The People v. {name}"
    :poison | :clifftop | :funeral => "Requiem for {name}"
    :resurrection => "{name} Only Lives Twice"
  }
}

// Asks about the newest facts, since those are the freshest in viewers' minds.
pub fn cliffhangers(board: Board) -> List<Text> {
  var newest = board.bible.facts.reversed()
  newest.truncate(most_cliffhangers)
  newest.map(question_about)
}

fn question_about(fact: Fact) -> Text {
  (name, partner) = (fact.who.called, fact.partner?.called else "")
  match fact.state {
    :dead => "Is {name} really dead, or just renegotiating?"
    :missing => "Where is {name}?"
    :coma => "Did {name}’s finger just move?"
    :jailed => "Can any prison hold {name}?"
    :amnesia => "Will {name} remember any of this?"
    :secret => "What is {name} hiding?"
    :rich => "Who is in {name}’s will?"
    :grudge => "Why is {name} smiling like that?"
    :twin => "Was that even the real {name}?"
    :in_love => "Will {name} and {partner} ever shut a door?"
    :married => "Can {name} and {partner} stay married until Monday?"
  }
}
