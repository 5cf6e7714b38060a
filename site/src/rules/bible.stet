// The show's bible, which records what's true now and everything that has ever happened.
import ./cast { Character }
import ./continuity { Conflict, Scene, after_scene, allows, explains }
import ./facts { Fact, State, backstory, holds, is_on_record }

pub type Beat = scene(Scene) | cut(Character) | recast(who: Character, canceled: Fact)

// `before` has the facts as they stood when the beat happened.
pub data Entry { beat: Beat, before: List<Fact> }

pub fn Entry.scene(self) -> Scene? {
  :scene(scene) = @beat else return none
  scene
}

pub fn Entry.subject(self) -> Character {
  match @beat {
    :scene(scene) => scene.lead
    :cut(who) | :recast(who, _) => who
  }
}

// Whom the lead leaves behind, if this entry is a death and they were married or in love.
pub fn Entry.left_behind(self, bond: State) -> Character? {
  scene = try @scene()
  ended = try @before.first_where(fact => fact.state == bond and scene.parts(fact))
  ended.other_than(scene.lead)
}

pub proof fn Entry.finds_the_survivor(self, scene: Scene, ended: Fact) {
  require is_coherent(@before), @beat == :scene(scene), @before.has(ended), scene.parts(ended)
  claim @left_behind(ended.state) == ended.other_than(scene.lead)
}

// What's true once someone has been cut from the show.
pub spec fn after_cut(facts: [Fact], who: Character) -> [Fact] {
  if is_on_record(facts, who, :grudge) { facts } else { facts + [Fact { who, state: :grudge }] }
}

// The facts that an entry leaves.
spec fn left_by(entry: Entry) -> [Fact] {
  match entry.beat {
    :scene(scene) => after_scene(entry.before, scene)
    :cut(who) => after_cut(entry.before, who)
    :recast(_, canceled) => entry.before.filter(fact => fact != canceled)
  }
}

// The facts that stand once the first `count` entries have happened.
pub spec fn facts_after(history: [Entry], count: Int) -> [Fact] {
  if count == 0 { backstory } else { left_by(history[count - 1]) }
}

// Two facts overlap if they put the same person in the same state, as bigamy would.
spec fn overlap(a: Fact, b: Fact) -> Bool {
  a.state == b.state and (b.is_about(a.who) or (a.partner is some(partner) and b.is_about(partner)))
}

// No two facts overlap. A marriage or a romance has two people in it, and any other fact has one.
pub spec fn is_coherent(facts: [Fact]) -> Bool {
  (every later in 0..facts.size {
    every earlier in 0..later { not overlap(facts[earlier], facts[later]) }
  })
    and (every fact in facts {
      (fact.partner is not none) == fact.state.is_shared and fact.partner != fact.who
    })
}

pub proof fn stays_coherent(facts: [Fact], scene: Scene) {
  require is_coherent(facts), allows(facts, scene)
  claim is_coherent(after_scene(facts, scene))
}

spec fn is_single(facts: [Fact], who: Character) -> Bool {
  not is_on_record(facts, who, :married) and not is_on_record(facts, who, :in_love)
}

// Everyone else comes through a death with just the facts that they had, less any that they shared
// with the lead. So no other couple ends, and whoever is left behind is free.
pub proof fn death_spares_the_living(facts: [Fact], scene: Scene, other: Character, state: State) {
  require is_coherent(facts), scene.event.gives == :dead, other != scene.lead

  spec was_shared = any fact in facts {
    fact.state == state and fact.is_about(other) and fact.is_about(scene.lead)
  }

  claim is_on_record(after_scene(facts, scene), other, state)
    == (is_on_record(facts, other, state) and not was_shared)
}

pub type Bible { pub readonly facts: List<Fact>, pub readonly history: List<Entry> }
  // Every scene on record was allowed by the facts of its day.
  claim every entry in @history {
    if entry.beat is :scene(scene) { allows(entry.before, scene) }
  }
  // The history has no gaps, so no fact comes or goes without an entry that accounts for it.
  claim every position, entry in @history { entry.before == facts_after(@history, position) }
  claim @facts == facts_after(@history, @history.size)
  claim is_coherent(@facts)
  claim every entry in @history { is_coherent(entry.before) }
  // Nobody who's dead is married or in love, even between the scenes of one pitch.
  claim every who: Character {
    if is_on_record(@facts, who, :dead) { is_single(@facts, who) }
  }

pub fn Bible.new() -> Bible { Bible { facts: backstory, history: [] } }

// The earlier bible's history is all still there, and anything new comes after it.
pub spec fn Bible.continues(self, earlier: Bible) -> Bool {
  earlier.history.size <= @history.size and @history[..earlier.history.size] == earlier.history
}

// Fails with the scene's Conflict, if it has one.
pub fn Bible.record(edit self, scene: Scene) {
  claim succeeds == allows(old @facts, scene)
  claim if fails Conflict(conflict) { explains(conflict, old @facts, scene) }
  claim if fails { identical(self, old self) } else { @facts == after_scene(old @facts, scene) }
  claim if succeeds {
    @history == old @history + [Entry { beat: :scene(scene), before: old @facts }]
  }

  if scene.conflict(@facts) is some(conflict) { fail conflict }
  proof stays_coherent(@facts, scene)
  after = scene.outcome(@facts)
  @history.push(Entry { beat: :scene(scene), before: @facts })
  @facts = after
}

// Whoever is cut from the show holds a grudge, so a recasting always has a fact to cancel.
pub fn Bible.cut(edit self, who: Character) {
  claim @facts == after_cut(old @facts, who)
  claim is_on_record(@facts, who, :grudge)
  claim every fact in old @facts { @facts.has(fact) }
  claim @history == old @history + [Entry { beat: :cut(who), before: old @facts }]

  @history.push(Entry { beat: :cut(who), before: @facts })
  if not holds(@facts, who, :grudge) { @facts.push(Fact { who, state: :grudge }) }
}

// Returns false unless that fact is on record about this character.
pub fn Bible.recast(edit self, who: Character, canceled: Fact) -> Bool {
  claim result == ((old @facts).has(canceled) and canceled.is_about(who))
  claim if not result { identical(self, old self) }
  claim if result { is_recasting(old self, self, who, canceled) }

  if not canceled.is_about(who) { return false }
  position = @facts.find(canceled) else return false
  @history.push(Entry { beat: :recast(who, canceled), before: @facts })
  _ = @facts.remove(position)
  true
}

// Exactly one fact has gone, and all of the history is kept.
pub spec fn is_recasting(before: Bible, after: Bible, who: Character, canceled: Fact) -> Bool {
  after.facts.size == before.facts.size - 1
    and before.facts.has(canceled)
    and canceled.is_about(who)
    and (every fact: Fact {
      after.facts.has(fact) == (before.facts.has(fact) and fact != canceled)
    })
    and after.history
      == before.history + [Entry { beat: :recast(who, canceled), before: before.facts }]
}

// A character as viewers saw them at some point. The original actor is number 0.
pub data Likeness { who: Character, actor: Int, facts: List<Fact> }

// How a character looked once the first `count` entries had happened.
pub fn Bible.likeness_after(self, who: Character, count: Int) -> Likeness {
  claim result.facts == facts_after(@history, count).filter(fact => fact.is_about(who))

  actor = @history[..count].count(entry => entry.beat is :recast(recast, _) and recast == who)
  known = if count < @history.size { @history[count].before } else { @facts }
  Likeness { who, actor, facts: facts.facts_about(known, who) }
}

pub fn Bible.likeness(self, who: Character) -> Likeness { @likeness_after(who, @history.size) }
