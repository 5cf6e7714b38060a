// Facts and refusals, in words.
import ../rules/cast { Character }
import ../rules/continuity { Conflict, Scene }
import ../rules/facts { Fact, State, holds }

// A shared state's phrase is followed by the partner's name.
table affirmed(state: State) -> Str {
  :dead    => "is dead"
  :missing => "is missing"
  :coma    => "is in a coma"
  :jailed  => "is in prison"
  :amnesia => "has amnesia"
  :secret  => "is hiding a secret"
  :rich    => "is rich"
  :grudge  => "holds a grudge"
  :twin    => "has an evil twin at large"
  :in_love => "is in love with"
  :married => "is married to"
}

table denied(state: State) -> Str {
  :dead    => "isn’t dead"
  :missing => "isn’t missing"
  :coma    => "isn’t in a coma"
  :jailed  => "isn’t in prison"
  :amnesia => "doesn’t have amnesia"
  :secret  => "has no secret"
  :rich    => "isn’t rich"
  :grudge  => "holds no grudge"
  :twin    => "has no evil twin at large"
  :in_love => "isn’t in love with"
  :married => "isn’t married to"
}

fn clause(who: Character, phrase: Str, partner: Character?) -> Text {
  other = partner else return "{who.called} {phrase}"
  "{who.called} {phrase} {other.called}"
}

// A fact from this character's side, such as "Thorne is married to Vivica".
pub fn statement(fact: Fact, who: Character) -> Text {
  clause(who, affirmed(fact.state), fact.other_than(who))
}

// Names the fact that rules a scene out.
pub fn objection(scene: Scene, conflict: Conflict, known: [Fact]) -> Text {
  match conflict {
    :lacks(fact) if fact.state.is_shared and not holds(known, fact.who, fact.state) => {
      "{fact.who.called} {denied(fact.state)} anyone"
    }
    :lacks(fact) => clause(fact.who, denied(fact.state), fact.partner)
    :contradicts(fact) => {
      who = if fact.is_about(scene.lead) { scene.lead } else { scene.costar else fact.who }
      would_get_it = scene.event.gives == fact.state and (who == scene.lead or fact.state.is_shared)
      statement(fact, who) + (if would_get_it { " already" } else { "" })
    }
  }
}

// Joins names as in "Rex, Faith or Gale".
pub fn listed(names: [Text], conjunction: Str) -> Text {
  if names.size < 2 { return names.join("") }
  "{names[..names.size - 1].join(", ")} {conjunction} {names[names.size - 1]}"
}
