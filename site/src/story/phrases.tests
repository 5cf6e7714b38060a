import ../rules/events { Event }
import ../rules/facts { backstory }

fn why_not(event: Event, lead: Character, costar: Character? = none) -> Text {
  scene = Scene { event, lead, costar }
  objection(scene, scene.conflict(backstory) else panic("the scene is allowed"), backstory)
}

expect why_not(:inheritance, :odile) == "Odile is dead"
expect why_not(:inheritance, :rex) == "Rex is rich already"
expect why_not(:awakening, :rex) == "Rex isn’t in a coma"
expect why_not(:kiss, :chase, costar: :faith) == "Chase holds a grudge"
expect why_not(:kiss, :rex, costar: :raven) == "Raven is in a coma"
expect why_not(:wedding, :faith, costar: :thorne) == "Thorne is married to Vivica already"
expect why_not(:divorce, :rex, costar: :faith) == "Rex isn’t married to anyone"
expect why_not(:divorce, :thorne, costar: :faith) == "Thorne isn’t married to Faith"

expect listed(["Rex"], "or") == "Rex"
expect listed(["Rex", "Faith", "Gale"], "or") == "Rex, Faith or Gale"

// These are written out again here, so that a slip in either of the code's tables shows.
table said_of_rex(state: State) -> (Text, Text) {
  :dead    => ("Rex is dead", "Rex isn’t dead")
  :missing => ("Rex is missing", "Rex isn’t missing")
  :coma    => ("Rex is in a coma", "Rex isn’t in a coma")
  :jailed  => ("Rex is in prison", "Rex isn’t in prison")
  :amnesia => ("Rex has amnesia", "Rex doesn’t have amnesia")
  :secret  => ("Rex is hiding a secret", "Rex has no secret")
  :rich    => ("Rex is rich", "Rex isn’t rich")
  :grudge  => ("Rex holds a grudge", "Rex holds no grudge")
  :twin    => ("Rex has an evil twin at large", "Rex has no evil twin at large")
  :in_love => ("Rex is in love with Lacey", "Rex isn’t in love with anyone")
  :married => ("Rex is married to Lacey", "Rex isn’t married to anyone")
}

// A shared fact can be recorded from either side.
fn fact_about_rex(state: State) -> Fact {
  if not state.is_shared { return Fact { who: :rex, state } }
  (who, partner): (Character, Character) = each((:rex, :lacey), (:lacey, :rex))
  Fact { who, state, partner }
}

fn starring(event: Event, lead: Character, costar: Character) -> Scene {
  Scene { event, lead, costar: if event.has_costar { costar } else { none } }
}

fn words_against(scene: Scene, known: [Fact]) -> Text? {
  objection(scene, try scene.conflict(known), known)
}

// Just the fact that a scene needs.
fn ready_for(scene: Scene) -> List<Fact> {
  state = scene.event.needs else return []
  [Fact { who: scene.lead, state, partner: if state.is_shared { scene.costar } else { none } }]
}

test "each event's refusal names the fact that its lead lacks" {
  for event in Event.all {
    state = event.needs else continue
    scene = starring(event, :rex, :faith)
    expect words_against(scene, []) == said_of_rex(state).1
    if state.is_shared {
      expect words_against(scene, [fact_about_rex(state)])
        == said_of_rex(state).1.replace("anyone", "Faith")
    }
  }
}

test "each event's refusal names the lead's fact that's in the way" {
  state = State.all[each(0..State.all.size)]
  fact = fact_about_rex(state)
  expect statement(fact, :rex) == said_of_rex(state).0
  for event in Event.all {
    if event.needs == state { continue }
    scene = starring(event, :rex, :faith)
    words = words_against(scene, ready_for(scene) + [fact])
    if event.gives == state {
      expect words == "{said_of_rex(state).0} already"
    } else if state.sidelines or event.unless == state {
      expect words == said_of_rex(state).0
    } else {
      expect words is none
    }
  }
}

test "a co-star's fact is true “already” only if the event would give it to them" {
  state = State.all[each(0..State.all.size)]
  fact = fact_about_rex(state)
  for event in Event.all {
    if not event.has_costar or (state.is_shared and event.needs == state) { continue }
    scene = starring(event, :faith, :rex)
    words = words_against(scene, ready_for(scene) + [fact])
    if state.sidelines {
      expect words == said_of_rex(state).0
    } else if state.is_shared and event.gives == state {
      expect words == "{said_of_rex(state).0} already"
    } else {
      expect words is none
    }
  }
}
