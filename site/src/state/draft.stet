// A pitch that you're still putting together. Nothing in it has happened yet.
import ../rules/board { Board, Pitch }
import ../rules/cast { Character }
import ../rules/continuity { Scene }
import ../rules/events { Event }
import ../rules/facts { Fact }
import ../story/phrases { listed, objection }

// `position` is the event card's place in your hand.
pub data Pick { position: Int, scene: Scene }
pub data Draft { lead: Character, picks: List<Pick> = [] }

// One way to cast an event, with the fact that rules it out if there is one.
pub data Audition { scene: Scene, objection: Text? }

pub fn Draft.pitch(self) -> Pitch {
  Pitch { lead: @lead, scenes: @picks.map(pick => pick.scene) }
}

// What would be true if the draft were aired.
pub fn Draft.facts(self, board: Board) -> List<Fact> {
  var known = board.bible.facts
  for pick in @picks { known = pick.scene.outcome(known) }
  known
}

pub fn Draft.auditions(self, board: Board, event: Event) -> List<Audition> {
  known = @facts(board)
  board.castings(known, event, @lead).map(scene => Audition {
    scene,
    objection: scene.conflict(known).map(conflict => objection(scene, conflict, known)),
  })
}

// Says why this event can't come next, or returns none if it can with some co-star.
pub fn Draft.refusal(self, board: Board, event: Event) -> Text? {
  var reasons = List<Text>()
  for audition in @auditions(board, event) {
    reason = try audition.objection
    if not reasons.has(reason) { reasons.push(reason) }
  }

  if reasons.is_empty() {
    "there’s nobody else on the table to co-star"
  } else {
    listed(reasons, "and")
  }
}
