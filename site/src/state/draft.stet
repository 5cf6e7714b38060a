// A pitch that you're still putting together. Nothing in it has happened yet.
import ../rules/bible { is_coherent }
import ../rules/board { Board, Pitch }
import ../rules/cast { Character }
import ../rules/continuity { Conflict, Scene, after_scenes, allows, explains }
import ../rules/events { Event }
import ../rules/facts { Fact, facts_about }
import ../story/phrases { listed, objection }

// `position` is the event card's place in your hand.
pub data Pick { position: Int, scene: Scene }
pub data Draft { lead: Character, picks: List<Pick> = [] }

// One way to cast an event, with the fact that rules it out if there is one.
pub data Audition { scene: Scene, objection: Text? }

// An objection is the wording of a fact that really rules the scene out.
spec fn Audition.is_truthful(self, known: [Fact]) -> Bool {
  words = @objection else return true
  any conflict: Conflict {
    explains(conflict, known, @scene) and words == objection(@scene, conflict, known)
  }
}

spec fn Draft.scenes(self) -> [Scene] { @picks.map(pick => pick.scene) }

// Whether the rules would take this scene as the draft's next, for this event card.
spec fn Draft.can_add(self, board: Board, event: Event, scene: Scene) -> Bool {
  scene.event == event and scene.lead == @lead and board.admits_all(@scenes() + [scene])
}

pub fn Draft.pitch(self) -> Pitch {
  claim result.lead == @lead and result.scenes == @scenes()

  Pitch { lead: @lead, scenes: @picks.map(pick => pick.scene) }
}

// What would be true if the draft were aired.
pub fn Draft.facts(self, board: Board) -> List<Fact> {
  claim result == after_scenes(board.bible.facts, @scenes())

  var known = board.bible.facts
  for pick in @picks { known = pick.scene.outcome(known) }
  known
}

pub fn Draft.auditions(self, board: Board, event: Event) -> List<Audition> {
  // The scenes that are offered with no objection are exactly those that the rules would take.
  claim if board.admits_all(@scenes()) {
    every scene: Scene {
      result.has(Audition { scene, objection: none }) == @can_add(board, event, scene)
    }
  }

  claim every audition in result { audition.is_truthful(@facts(board)) }

  known = @facts(board)
  prove if board.admits_all(@scenes()) { is_coherent(known) } by {
    board.stays_coherent_through(@scenes())
  }

  board.castings(known, event, @lead).map(scene => audition_for(scene, known))
}

fn audition_for(scene: Scene, known: [Fact]) -> Audition {
  claim result.scene == scene and (result.objection is none) == allows(known, scene)
  claim result.is_truthful(known)

  conflict = scene.conflict(known) else return Audition { scene, objection: none }
  Audition { scene, objection: objection(scene, conflict, known) }
}

// Says why this event can't come next, or returns none if it can with some co-star.
pub fn Draft.refusal(self, board: Board, event: Event) -> Text? {
  claim if board.admits_all(@scenes()) {
    (result is none) == any scene: Scene { @can_add(board, event, scene) }
  }

  var reasons = List<Text>()
  for audition in @auditions(board, event) {
    reason = try audition.objection
    if not reasons.has(reason) { reasons.push(reason) }
  }

  if not reasons.is_empty() { return listed(reasons, "and") }
  @objection_to_lead(board, event) else "there’s nobody else on the table to co-star"
}

// The lead's own fact that rules out an event with a co-star, whoever that might be. The scene is
// tried with a stand-in, whose facts are left out.
fn Draft.objection_to_lead(self, board: Board, event: Event) -> Text? {
  stand_in: Character = if @lead == :rex { :faith } else { :rex }
  scene = Scene { event, lead: @lead, costar: stand_in }
  audition_for(scene, facts_about(@facts(board), @lead)).objection
}
