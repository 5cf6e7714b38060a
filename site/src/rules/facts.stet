// What can be true of a character.
import json { Json }
import ./cast { Character }

// A state that sidelines a character keeps them out of every event but those that end it. A shared
// state belongs to two characters at once.
pub table State | label: Str  | sidelines: Bool | is_shared: Bool {
  dead          | "Dead"      | true            | false
  missing       | "Missing"   | true            | false
  coma          | "Coma"      | true            | false
  jailed        | "In prison" | true            | false
  amnesia       | "Amnesia"   | false           | false
  secret        | "Secret"    | false           | false
  rich          | "Rich"      | false           | false
  grudge        | "Grudge"    | false           | false
  twin          | "Evil twin" | false           | false
  in_love       | "In love"   | false           | true
  married       | "Married"   | false           | true
}

pub State is Json

// A marriage is one fact with a partner, so it can't end for just one of the couple.
pub data Fact { who: Character, state: State, partner: Character? = none }

pub Fact is Json

pub fn Fact.is_about(self, character: Character) -> Bool {
  @who == character or @partner == character
}

// The other half of a shared fact, as this character sees it.
pub fn Fact.other_than(self, character: Character) -> Character? {
  if @who == character { @partner } else { @who }
}

// The claims say this where the code says `holds`, so that one slip can't change them both.
pub spec fn is_on_record(facts: [Fact], who: Character, state: State) -> Bool {
  any fact in facts {
    fact.state == state and (fact.who == who or fact.partner == who)
  }
}

pub fn facts_about(facts: [Fact], who: Character) -> List<Fact> {
  facts.filter(fact => fact.is_about(who))
}

pub fn holds(facts: [Fact], who: Character, state: State) -> Bool {
  claim result == is_on_record(facts, who, state)

  facts.any(fact => fact.state == state and fact.is_about(who))
}

// The fact that this character is dead, missing, in a coma or in prison, if they are.
pub fn sideline_of(facts: [Fact], who: Character) -> Fact? {
  facts.first_where(fact => fact.state.sidelines and fact.is_about(who))
}

pub fn is_sidelined(facts: [Fact], who: Character) -> Bool { sideline_of(facts, who) is not none }

// What's true before the first episode.
pub const backstory: List<Fact> = [
  Fact { who: :vivica, state: :married, partner: :thorne },
  Fact { who: :vivica, state: :rich },
  Fact { who: :thorne, state: :secret },
  Fact { who: :brick, state: :twin },
  Fact { who: :crystal, state: :in_love, partner: :dante },
  Fact { who: :faith, state: :secret },
  Fact { who: :rex, state: :rich },
  Fact { who: :lacey, state: :amnesia },
  Fact { who: :gale, state: :missing },
  Fact { who: :odile, state: :dead },
  Fact { who: :chase, state: :grudge },
  Fact { who: :raven, state: :coma },
]
