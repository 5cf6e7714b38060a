// The pitches that a hand can make.
import ./board { Board, Pitch, most_in_a_turn }
import ./cards { Card }
import ./cast { Character }
import ./events { Event }
import ./facts { Fact }

// A pitch, and what would be true after it.
pub data Idea { pitch: Pitch, facts: List<Fact> }

pub fn ideas_for(board: Board, known: [Fact], hand: [Card], lead: Character) -> List<Idea> {
  var ideas = List<Idea>()
  blank = Idea { pitch: Pitch { lead, scenes: [] }, facts: known }
  develop(board, blank, hand.filter_map(card => card.as_event()), edit ideas)
  ideas
}

// Collects every pitch that goes on from this idea with some of these events.
fn develop(board: Board, idea: Idea, unused: [Event], edit ideas: List<Idea>) {
  (lead, count) = (idea.pitch.lead, idea.pitch.scenes.size)
  if count >= board.fewest_scenes(lead) { ideas.push(idea) }
  if count == most_in_a_turn { return }
  for position, event in unused {
    for scene in board.castings(idea.facts, event, lead) {
      if scene.conflict(idea.facts) is not none { continue }
      pitch = Pitch { lead, scenes: idea.pitch.scenes + [scene] }
      longer = Idea { pitch, facts: scene.outcome(idea.facts) }
      develop(board, longer, unused[..position] + unused[position + 1..], edit ideas)
    }
  }
}
