// Whether a scene can follow from the recorded facts.
import json { Json }
import ./cast { Character }
import ./events { Event }
import ./facts { Fact, State, is_on_record }

// An event as it happens to someone.
pub data Scene { event: Event, lead: Character, costar: Character? = none }
  where (costar is not none) == event.has_costar and costar != lead

pub Scene is Json

pub type Conflict =
  | contradicts(Fact)  // This is on record, and rules the scene out.
  | lacks(Fact)        // The scene needs this, and it isn't on record.

// The rule as a player is told it, a character at a time. The code goes a fact at a time, so that
// it can name the one that's in the way.
pub spec fn allows(facts: [Fact], scene: Scene) -> Bool {
  has_what_it_needs(facts, scene) and lead_is_free(facts, scene) and costar_is_free(facts, scene)
}

spec fn has_what_it_needs(facts: [Fact], scene: Scene) -> Bool {
  state = scene.event.needs else return true
  if not state.is_shared { return is_on_record(facts, scene.lead, state) }
  costar = scene.costar else return false
  any fact in facts {
    fact.state == state and fact.is_about(scene.lead) and fact.is_about(costar)
  }
}

spec fn lead_is_free(facts: [Fact], scene: Scene) -> Bool {
  every state: State {
    if is_on_record(facts, scene.lead, state) {
      scene.event.gives != state
        and scene.event.unless != state
        and (not state.sidelines or scene.event.needs == state)
    }
  }
}

spec fn costar_is_free(facts: [Fact], scene: Scene) -> Bool {
  costar = scene.costar else return true
  every state: State {
    if is_on_record(facts, costar, state) {
      not state.sidelines and not (state.is_shared and scene.event.gives == state)
    }
  }
}

// What's true after a scene, going by its card: the fact that it needs goes, and the one that it
// gives comes. A death also takes the lead's marriage and romance.
pub spec fn after_scene(facts: [Fact], scene: Scene) -> [Fact] {
  kept = facts.filter(fact => not is_needed(fact, scene) and not dies_with_lead(fact, scene))
  state = scene.event.gives else return kept
  kept
    + [Fact { who: scene.lead, state, partner: if state.is_shared { scene.costar } else { none } }]
}

// What's true after each of these scenes in turn.
pub spec fn after_scenes(facts: [Fact], scenes: [Scene]) -> [Fact] {
  last = scenes.last() else return facts
  after_scene(after_scenes(facts, scenes[..scenes.size - 1]), last)
}

spec fn is_needed(fact: Fact, scene: Scene) -> Bool {
  has_what_it_needs([fact], scene) and scene.event.needs is not none
}

spec fn dies_with_lead(fact: Fact, scene: Scene) -> Bool {
  scene.event.gives == :dead
    and (is_on_record([fact], scene.lead, :married) or is_on_record([fact], scene.lead, :in_love))
}

// Whether a conflict is a true reason to refuse this scene.
pub spec fn explains(conflict: Conflict, facts: [Fact], scene: Scene) -> Bool {
  match conflict {
    // The fact is really on record, and would be in the way even if it were the only one.
    :contradicts(fact) =>
      facts.has(fact) and not (lead_is_free([fact], scene) and costar_is_free([fact], scene))
    // The fact is really lacking, and is all that the event needs.
    :lacks(fact) => not has_what_it_needs(facts, scene) and has_what_it_needs([fact], scene)
  }
}

// Returns why the scene can't happen, or none if it can.
pub fn Scene.conflict(self, facts: [Fact]) -> Conflict? {
  claim (result is none) == allows(facts, self)
  claim if result is some(conflict) { explains(conflict, facts, self) }

  // The most glaring conflict is named. Being dead is a better excuse than being married, and the
  // lead's excuses come before the co-star's.
  if facts.first_where(fact => fact.state.sidelines and @blocks_lead(fact)) is some(fact) {
    return :contradicts(fact)
  }

  if @event.needs is some(state) and not facts.any(fact => @uses_up(fact)) {
    return :lacks(@fact_of(state))
  }

  if facts.first_where(fact => @blocks_lead(fact)) is some(fact) { return :contradicts(fact) }
  if facts.first_where(fact => fact.state.sidelines and @blocks_costar(fact)) is some(fact) {
    return :contradicts(fact)
  }

  :contradicts(try facts.first_where(fact => @blocks_costar(fact)))
}

fn Scene.blocks_lead(self, fact: Fact) -> Bool {
  is_stuck = fact.state.sidelines and @event.needs != fact.state
  fact.is_about(@lead) and (is_stuck or @event.gives == fact.state or @event.unless == fact.state)
}

fn Scene.blocks_costar(self, fact: Fact) -> Bool {
  is_taken = fact.state.is_shared and @event.gives == fact.state
  @has_costar_in(fact) and (fact.state.sidelines or is_taken)
}

fn Scene.has_costar_in(self, fact: Fact) -> Bool {
  @costar is some(costar) and fact.is_about(costar)
}

pub fn Scene.uses_up(self, fact: Fact) -> Bool {
  @event.needs == fact.state
    and fact.is_about(@lead)
    and (not fact.state.is_shared or @has_costar_in(fact))
}

// Whether this is a marriage or a romance that the scene ends by killing its lead.
pub fn Scene.parts(self, fact: Fact) -> Bool {
  @event.gives == :dead and fact.state.is_shared and fact.is_about(@lead)
}

fn Scene.fact_of(self, state: State) -> Fact {
  Fact { who: @lead, state, partner: if state.is_shared { @costar } else { none } }
}

// Returns what's true once the scene has happened.
pub fn Scene.outcome(self, facts: [Fact]) -> List<Fact> {
  claim result == after_scene(facts, self)
  claim if @event.gives is some(state) { is_on_record(result, @lead, state) }
  claim if @event.gives is some(state) and state.is_shared and @costar is some(costar) {
    is_on_record(result, costar, state)
  }

  claim every fact in facts { result.has(fact) == not (@uses_up(fact) or @parts(fact)) }

  // Nothing goes but what the card needs or a dead lead shared, and nothing comes but what it
  // gives.
  claim every fact in facts {
    is_bereavement = @event.gives == :dead and fact.state.is_shared
    result.has(fact) or (fact.is_about(@lead) and (@event.needs == fact.state or is_bereavement))
  }

  claim every fact in result {
    facts.has(fact) or (fact.who == @lead and @event.gives == fact.state)
  }

  var after = facts.filter(fact => not @uses_up(fact) and not @parts(fact))
  if @event.gives is some(state) { after.push(@fact_of(state)) }
  after
}

// Scenes never add or remove a fact that isn't about their lead.
pub proof fn others_are_left_alone(facts: [Fact], scenes: [Scene], fact: Fact) {
  require every scene in scenes { not fact.is_about(scene.lead) }
  claim after_scenes(facts, scenes).has(fact) == facts.has(fact)

  if scenes.size > 0 {
    others_are_left_alone(facts, scenes[..scenes.size - 1], fact)
  }
}

// These are the mistakes that viewers would write in about, whatever the cards say.
pub proof fn viewers_never_see(facts: [Fact], scene: Scene) {
  require allows(facts, scene)

  claim if is_on_record(facts, scene.lead, :dead) { scene.event == :resurrection }
  claim if is_on_record(facts, scene.lead, :coma) { scene.event == :awakening }
  claim if is_on_record(facts, scene.lead, :missing) {
    scene.event is :entrance | :washed_ashore | :funeral
  }

  claim if is_on_record(facts, scene.lead, :jailed) { scene.event is :witness | :jailbreak }
  claim if scene.event == :divorce { is_on_record(facts, scene.lead, :married) }
  claim if scene.event == :resurrection { is_on_record(facts, scene.lead, :dead) }
  claim if scene.event == :awakening { is_on_record(facts, scene.lead, :coma) }
  claim if scene.costar is some(costar) {
    not is_on_record(facts, costar, :dead)
      and not is_on_record(facts, costar, :missing)
      and not is_on_record(facts, costar, :coma)
      and not is_on_record(facts, costar, :jailed)
  }
}
