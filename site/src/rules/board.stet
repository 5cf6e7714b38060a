// The storylines that are on the table in one episode.
import json { Json }
import ./bible { Bible, Entry, Likeness, after_cut, is_coherent, is_recasting, stays_coherent }
import ./cast { Character }
import ./continuity { Conflict, Scene, after_scene, after_scenes, allows, explains }
import ./events { Event }
import ./facts { Fact, holds, is_on_record }
import ./seats { Writer }

pub const fewest_to_open = 2
pub const most_in_a_turn = 2

// The scenes that a writer lays down in one turn.
pub data Pitch { lead: Character, scenes: List<Scene> }
  where every scene in scenes { scene.lead == lead }

pub Pitch is Json

pub type BadPitch = too_short | too_long | costar_off_set

// A storyline is wrapped when its lead dies, and can't be extended after that.
pub data Storyline { lead: Character, owner: Writer? = none, is_wrapped: Bool = false }

// What a pitch does to its lead's storyline. One that's claimed was on the table with no owner.
pub type Taking = opening | claiming | extending | stealing(storyline: Int, victim: Writer)

// An event card on the table. `entry` is its place in the bible's history.
pub data Played { scene: Scene, storyline: Int, entry: Int }

spec fn are_on_record(played: [Played], entries: [Entry]) -> Bool {
  played.map(card => card.scene) == entries.filter_map(entry => entry.scene())
}

pub type Board {
  pub readonly bible: Bible,
  pub readonly first_entry: Size,
  pub readonly storylines: List<Storyline>,
  pub readonly played: List<Played>,
}
  // The cards on the table are exactly the scenes that the bible has for this episode, in order.
  claim @first_entry <= @bible.history.size
  claim are_on_record(@played, @bible.history[@first_entry..])
  // An open storyline never has a dead lead.
  claim every storyline in @storylines {
    storyline.is_wrapped or not is_on_record(@bible.facts, storyline.lead, :dead)
  }
  // Nobody leads two open storylines.
  claim every i, one in @storylines {
    every j, other in @storylines {
      if i != j and one.lead == other.lead { one.is_wrapped or other.is_wrapped }
    }
  }

// One character starts on the table, so that the first wedding has someone to marry.
pub fn Board.new(take bible: Bible, first_lead: Character) -> Board {
  require not holds(bible.facts, first_lead, :dead)

  Board {
    first_entry: bible.history.size,
    bible,
    storylines: [Storyline { lead: first_lead }],
    played: [],
  }
}

pub fn Board.scenes(self) -> List<Scene> { @played.map(card => card.scene) }

pub fn Board.open_storyline(self, lead: Character) -> Int? {
  claim (result is not none) == @is_on_set(lead)
  claim if result is some(position) {
    @storylines.get(position) is some(found) and found.lead == lead and not found.is_wrapped
  }

  @storylines.find_where(storyline => storyline.lead == lead and not storyline.is_wrapped)
}

// What a pitch for this lead would do, if this writer aired it.
pub fn Board.taking(self, writer: Writer, lead: Character) -> Taking {
  storyline = @open_storyline(lead) else return :opening
  owner = @storylines[storyline].owner else return :claiming
  if owner == writer { :extending } else { :stealing(storyline, owner) }
}

// The characters whose cards are on the table.
pub fn Board.on_set(self) -> List<Character> {
  claim every who: Character { result.has(who) == @is_on_set(who) }

  @storylines.filter(storyline => not storyline.is_wrapped).map(storyline => storyline.lead)
}

pub fn Board.cards_in(self, storyline: Int) -> List<Played> {
  @played.filter(card => card.storyline == storyline)
}

// How a storyline shows its lead. One that's wrapped keeps the face that it ended with, even if
// they've been recast since.
pub fn Board.likeness_in(self, storyline: Int) -> Likeness {
  spec shown = @storylines[storyline]
  claim result.who == shown.lead

  // An open one has just its lead's facts as they are now, and a wrapped one has none.
  claim result.facts
    == @bible.facts.filter(fact => fact.is_about(shown.lead) and not shown.is_wrapped)

  lead = @storylines[storyline].lead
  if not @storylines[storyline].is_wrapped { return @bible.likeness(lead) }
  death = @cards_in(storyline).last() else panic("only a scene can wrap a storyline")
  Likeness { ..@bible.likeness_after(lead, death.entry + 1), facts: [] }
}

pub fn Board.worth(self, storyline: Int) -> Int {
  @cards_in(storyline).sum(card => card.scene.event.ratings)
}

pub fn Board.ratings(self, writer: Writer) -> Int {
  @played
    .filter(card => @storylines[card.storyline].owner == writer)
    .sum(card => card.scene.event.ratings)
}

pub fn Board.fewest_scenes(self, lead: Character) -> Int {
  if @open_storyline(lead) is none { fewest_to_open } else { 1 }
}

pub spec fn Board.is_on_set(self, who: Character) -> Bool {
  any storyline in @storylines { storyline.lead == who and not storyline.is_wrapped }
}

// Whether a scene can come next, once `known` is true. A co-star has to be on the table, unless the
// event needs the lead's own lover or spouse.
pub spec fn Board.admits(self, known: [Fact], scene: Scene) -> Bool {
  if not allows(known, scene) { return false }
  costar = scene.costar else return true
  @is_on_set(costar) or (scene.event.needs is some(state) and state.is_shared)
}

// Whether each scene can follow the ones before it.
pub spec fn Board.admits_all(self, scenes: [Scene]) -> Bool {
  last = scenes.last() else return true
  earlier = scenes[..scenes.size - 1]
  @admits_all(earlier) and @admits(after_scenes(@bible.facts, earlier), last)
}

pub proof fn Board.stays_coherent_through(self, scenes: [Scene]) {
  require @admits_all(scenes)
  claim is_coherent(after_scenes(@bible.facts, scenes))

  if scenes.last() is some(last) {
    earlier = scenes[..scenes.size - 1]
    @stays_coherent_through(earlier)
    stays_coherent(after_scenes(@bible.facts, earlier), last)
  }
}

// It takes two events to open a storyline, and one or two to extend one.
pub spec fn Board.has_airtime_for(self, pitch: Pitch) -> Bool {
  pitch.scenes.size == 2 or (pitch.scenes.size == 1 and @is_on_set(pitch.lead))
}

pub spec fn Board.accepts(self, pitch: Pitch) -> Bool {
  @has_airtime_for(pitch) and @admits_all(pitch.scenes)
}

// Whether a pitch is the right length, and the facts rule out the first scene that can't follow.
pub spec fn Board.breaks_continuity(self, pitch: Pitch) -> Bool {
  opaque

  @has_airtime_for(pitch) and any count, scene in pitch.scenes {
    @admits_all(pitch.scenes[..count])
      and not allows(after_scenes(@bible.facts, pitch.scenes[..count]), scene)
  }
}

// Whether a conflict is the true reason that the first scene to be refused can't follow the others.
pub spec fn Board.is_stopped_by(self, pitch: Pitch, conflict: Conflict) -> Bool {
  any count, scene in pitch.scenes {
    @admits_all(pitch.scenes[..count])
      and explains(conflict, after_scenes(@bible.facts, pitch.scenes[..count]), scene)
  }
}

// On the later board, the lead's storyline is this writer's, and is wrapped just if they're dead.
// No other changes hands or appears, and nobody ever loses one that's wrapped.
pub spec fn Board.is_taken_in(self, later: Board, writer: Writer, lead: Character) -> Bool {
  target = @open_storyline(lead) else @storylines.size
  is_wrapped = is_on_record(later.bible.facts, lead, :dead)
  later.storylines.get(target) == Storyline { lead, owner: writer, is_wrapped }
    and later.storylines.size == max(@storylines.size, target + 1)
    and every position, other in @storylines {
      if position != target or other.is_wrapped { later.storylines[position] == other }
    }
}

// Lays down a new storyline, or extends the lead's open one. Either way it's then the writer's.
// Fails with a BadPitch or a Conflict.
pub fn Board.with_pitch(self, writer: Writer, pitch: Pitch) -> Board {
  claim succeeds == @accepts(pitch)
  claim if @breaks_continuity(pitch) { fails Conflict(_) }
  claim if fails Conflict(conflict) { @is_stopped_by(pitch, conflict) }
  claim if succeeds { result.scenes() == @scenes() + pitch.scenes }
  claim if succeeds {
    result.bible.facts == after_scenes(@bible.facts, pitch.scenes)
  }

  claim if succeeds {
    result.bible.continues(@bible) and result.first_entry == @first_entry
  }

  claim if succeeds { @is_taken_in(result, writer, pitch.lead) }

  if pitch.scenes.size < @fewest_scenes(pitch.lead) { fail BadPitch.too_short }
  if pitch.scenes.size > most_in_a_turn { fail BadPitch.too_long }

  // This works on copies, so that a conflict in the last scene undoes the earlier ones.
  var bible = copy @bible, played = copy @played, storylines = copy @storylines
  storyline = @open_storyline(pitch.lead) else @storylines.size
  for count, scene in pitch.scenes {
    invariant @admits_all(pitch.scenes[..count])
    invariant bible.continues(@bible)
    invariant bible.facts == after_scenes(@bible.facts, pitch.scenes[..count])
    invariant played.map(card => card.scene) == @scenes() + pitch.scenes[..count]
    invariant are_on_record(played, bible.history[@first_entry..])

    // Only the lead can die, so no other storyline needs wrapping.
    invariant every who: Character {
      if who != pitch.lead and is_on_record(bible.facts, who, :dead) {
        is_on_record(@bible.facts, who, :dead)
      }
    }

    // Continuity is asked first, so that a fact that's in the way is always named.
    is_castable = @castings(bible.facts, scene.event, scene.lead).has(scene)
    spec told = bible.history[@first_entry..]
    played.push(Played { scene, storyline, entry: bible.history.size })
    bible.record(scene)
    if not is_castable { fail BadPitch.costar_off_set }
    prove bible.history[@first_entry..] == told + [bible.history[bible.history.size - 1]]
  }

  is_wrapped = holds(bible.facts, pitch.lead, :dead)
  taken = Storyline { lead: pitch.lead, owner: writer, is_wrapped }
  if storyline < storylines.size { storylines[storyline] = taken } else { storylines.push(taken) }
  Board { bible, first_entry: @first_entry, storylines, played }
}

// Every way to cast this event, whether or not continuity allows it. A co-star comes from the
// table, except that a lover or a spouse is called in from anywhere for a scene that needs them.
pub fn Board.castings(self, known: [Fact], event: Event, lead: Character) -> List<Scene> {
  claim every scene in result { scene.event == event and scene.lead == lead }
  claim every scene: Scene {
    if is_coherent(known) and scene.event == event and scene.lead == lead and allows(known, scene) {
      result.has(scene) == @admits(known, scene)
    }
  }

  if not event.has_costar { return [Scene { event, lead }] }
  bond = known.first_where(fact => event.needs == fact.state and fact.is_about(lead))
  costars: List<Character> = if bond?.other_than(lead) is some(partner) {
    [partner]
  } else {
    @on_set()
  }

  var scenes = List<Scene>()
  for count, costar in costars {
    invariant every scene: Scene {
      scenes.has(scene)
        == (scene.event == event
          and scene.lead == lead
          and scene.costar is some(other)
          and costars[..count].has(other))
    }

    if costar != lead { scenes.push(Scene { event, lead, costar }) }
  }

  scenes
}

pub fn Board.cut(edit self, who: Character) {
  claim @bible.facts == after_cut(old @bible.facts, who)

  spec told = @bible.history[@first_entry..]
  @bible.cut(who)
  prove @bible.history[@first_entry..] == told + [@bible.history[@bible.history.size - 1]]
}

pub fn Board.recast(edit self, who: Character, canceled: Fact) -> Bool {
  spec told = @bible.history[@first_entry..]
  if not @bible.recast(who, canceled) { return false }
  prove @bible.history[@first_entry..] == told + [@bible.history[@bible.history.size - 1]]
  true
}
