// The storylines that are on the table in one episode.
import json { Json }
import ./bible { Bible }
import ./cast { Character }
import ./continuity { Scene }
import ./events { Event }
import ./facts { Fact, holds }
import ./writers { Writer }

pub const fewest_to_open = 2
pub const most_in_a_turn = 2

// The scenes that a writer lays down in one turn.
pub data Pitch { lead: Character, scenes: List<Scene> }
  where every scene in scenes { scene.lead == lead }

pub Pitch is Json

pub type BadPitch = too_short | too_long | costar_off_set

// A storyline is wrapped when its lead dies, and can't be extended after that.
pub data Storyline { lead: Character, owner: Writer? = none, is_wrapped: Bool = false }

// An event card on the table. `entry` is its place in the bible's history.
pub data Played { scene: Scene, storyline: Int, entry: Int }

pub type Board {
  pub readonly bible: Bible,
  pub readonly first_entry: Size,
  pub readonly storylines: List<Storyline>,
  pub readonly played: List<Played>,
}
  // The cards on the table are exactly the scenes that the bible has for this episode, in order.
  claim @first_entry <= @bible.history.size
  claim @played.map(card => card.scene)
    == @bible.history[@first_entry..].filter_map(entry => entry.scene())

// One character starts on the table, so that the first wedding has someone to marry.
pub fn Board.new(take bible: Bible, opener: Character) -> Board {
  Board {
    first_entry: bible.history.size,
    bible,
    storylines: [Storyline { lead: opener }],
    played: [],
  }
}

pub fn Board.scenes(self) -> List<Scene> { @played.map(card => card.scene) }

pub fn Board.open_storyline(self, lead: Character) -> Int? {
  @storylines.find_where(storyline => storyline.lead == lead and not storyline.is_wrapped)
}

// The characters whose cards are on the table.
pub fn Board.on_set(self) -> List<Character> {
  @storylines.filter(storyline => not storyline.is_wrapped).map(storyline => storyline.lead)
}

pub fn Board.cards_in(self, storyline: Int) -> List<Played> {
  @played.filter(card => card.storyline == storyline)
}

pub fn Board.worth(self, storyline: Int) -> Int {
  @cards_in(storyline).sum(card => card.scene.event.ratings)
}

pub fn Board.ratings(self, writer: Writer) -> Int {
  @played
    .filter(card => @storylines[card.storyline].owner == writer)
    .sum(card => card.scene.event.ratings)
}

pub fn Board.fewest_scenes(self, lead: Character) -> Int {
  if @open_storyline(lead) is none { fewest_to_open } else { 1 }
}

// Lays down a new storyline, or extends the lead's open one. Either way it's then the writer's.
// Fails with a BadPitch or a Conflict.
pub fn Board.with_pitch(self, writer: Writer, pitch: Pitch) -> Board {
  claim if succeeds { result.scenes() == @scenes() + pitch.scenes }

  // That storyline changes hands, and no other does. Nobody ever loses one that's wrapped.
  spec target = @open_storyline(pitch.lead) else @storylines.size
  claim if succeeds { result.storylines.get(target)?.owner == writer }
  claim if succeeds {
    every position, other in @storylines {
      if position != target or other.is_wrapped { result.storylines.get(position) == other }
    }
  }

  if pitch.scenes.size < @fewest_scenes(pitch.lead) { fail BadPitch.too_short }
  if pitch.scenes.size > most_in_a_turn { fail BadPitch.too_long }

  // This works on a copy, so that a conflict in the last scene undoes the earlier ones.
  var board = copy self
  storyline = @open_storyline(pitch.lead) else @storylines.size
  for scene in pitch.scenes { board.lay(scene, storyline) }

  is_wrapped = holds(board.bible.facts, pitch.lead, :dead)
  taken = Storyline { lead: pitch.lead, owner: writer, is_wrapped }
  if storyline < board.storylines.size {
    board.storylines[storyline] = taken
  } else {
    board.storylines.push(taken)
  }

  board
}

fn Board.lay(edit self, scene: Scene, storyline: Int) {
  if not @castings(@bible.facts, scene.event, scene.lead).has(scene) {
    fail BadPitch.costar_off_set
  }

  entry = @bible.history.size
  @bible.record(scene)
  @played.push(Played { scene, storyline, entry })
}

// Every way to cast this event, whether or not continuity allows it. A co-star comes from the
// table, except that a lover or a spouse is called in from anywhere for a scene that needs them.
pub fn Board.castings(self, known: [Fact], event: Event, lead: Character) -> List<Scene> {
  if not event.has_costar { return [Scene { event, lead }] }
  bond = known.first_where(fact => event.needs == fact.state and fact.is_about(lead))
  costars: List<Character> = if bond?.other_than(lead) is some(partner) {
    [partner]
  } else {
    @on_set()
  }

  costars.filter(costar => costar != lead).map(costar => Scene { event, lead, costar })
}

pub fn Board.cut(edit self, who: Character) { @bible.cut(who) }

pub fn Board.recast(edit self, who: Character, canceled: Fact) -> Bool {
  @bible.recast(who, canceled)
}
