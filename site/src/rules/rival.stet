// How the rivals play. They see only their own hand and the cards that are face up, and their
// moves are checked by the same rules as yours.
import ./board { Pitch }
import ./cards { Card }
import ./episode { Episode, Move, going_out_bonus }
import ./facts { Fact, facts_about, holds, is_sidelined }
import ./ideas { Idea, ideas_for }
import ./seats { Rival }

// What a rival has to work with, or would have after a draw that they're considering.
data Prospect { rival: Rival, hand: List<Card>, facts: List<Fact> }

// A face-up card is taken only if it adds more appeal than this, which an unseen card might.
const appeal_of_the_deck = 12

// To Bev, any steal is worth more than any pitch that takes nothing from anyone.
const appeal_of_spite = 1000

pub fn choose_move(episode: Episode, rival: Rival) -> Move {
  require episode.step != :over

  now = Prospect { rival, hand: episode.hand(episode.writer()), facts: episode.board.bible.facts }
  if episode.step == :drawing { return choose_draw(episode, now) }
  if episode.step == :writing and best_pitch(episode, now) is some((pitch, _)) {
    return :air(pitch)
  }

  :discard(now.hand.min_by(card => Int(usefulness(episode, now, card))) else panic("empty hand"))
}

fn choose_draw(episode: Episode, now: Prospect) -> Move {
  var best = Move.draw, to_beat = best_appeal(episode, now) + appeal_of_the_deck
  for (move, prospect) in face_up_draws(episode, now) {
    appeal = best_appeal(episode, prospect)
    if appeal > to_beat { (best, to_beat) = (move, appeal) }
  }

  best
}

fn face_up_draws(episode: Episode, now: Prospect) -> List<(Move, Prospect)> {
  var draws = List<(Move, Prospect)>()
  if episode.discarded_events.last() is some(event) {
    draws.push((:take_event, Prospect { ..now, hand: now.hand + [Card.event(event)] }))
  }

  for who in episode.discarded_characters {
    for canceled in facts_about(now.facts, who) {
      kept = now.facts.filter(fact => fact != canceled)
      draws.push(
        (
          :recast(who, canceled),
          Prospect { ..now, hand: now.hand + [Card.character(who)], facts: kept },
        )
      )
    }
  }

  draws
}

fn best_appeal(episode: Episode, prospect: Prospect) -> Int {
  (_, appeal) = best_pitch(episode, prospect) else return 0
  appeal
}

fn best_pitch(episode: Episode, prospect: Prospect) -> (Pitch, Int)? {
  ideas = episode.leads_for(prospect.hand)
    .flat_map(lead => ideas_for(episode.board, prospect.facts, prospect.hand, lead))
  best = try ideas.max_by(idea => appeal_of(episode, prospect, idea))
  (best.pitch, appeal_of(episode, prospect, best))
}

// Roughly what a pitch will have gained by the end of the episode, in tenths of a rating.
fn appeal_of(episode: Episode, prospect: Prospect, idea: Idea) -> Int {
  (board, lead) = (episode.board, idea.pitch.lead)
  var gain = idea.pitch.scenes.sum(scene => scene.event.ratings), spite = 0
  if board.taking(episode.writer(), lead) is :stealing(storyline, _) {
    gain += board.worth(storyline)
    if prospect.rival == :bev { spite = appeal_of_spite }
  }

  spent = episode.cards_for(idea.pitch).size
  if prospect.hand.size - spent <= 1 { return (gain + going_out_bonus) * 10 + spite }
  gain * safety_of(episode, prospect.rival, idea) + spent * 10 + spite
}

// The chance, in tenths, that nobody steals the storyline back. Sal never thinks that far ahead.
fn safety_of(episode: Episode, rival: Rival, idea: Idea) -> Int {
  if rival == :sal { return 4 }
  if episode.is_last_turn() or holds(idea.facts, idea.pitch.lead, :dead) { return 10 }
  if is_sidelined(idea.facts, idea.pitch.lead) { 7 } else { 3 }
}

// A rival discards the first of their least useful cards. These run from the least to the most.
type Usefulness =
  | dead_weight  // A character who's hard to open a storyline for.
  | long_shot    // An event that needs a fact which none of their leads has.
  | guard_key    // The same, but it could steal a storyline that's guarded later on.
  | fresh_lead   // A character to open a storyline for.
  | all_purpose  // An event that needs no fact.
  | payoff       // An event that needs a fact which one of their leads has.

// A smaller hand is unlikely to have two events that fit one character.
const smallest_hand_to_open_from = 5

fn usefulness(episode: Episode, now: Prospect, card: Card) -> Usefulness {
  match card {
    :character(who) => {
      is_hard = now.hand.size < smallest_hand_to_open_from or is_sidelined(now.facts, who)
      if is_hard { :dead_weight } else { :fresh_lead }
    }
    :event(event) => {
      state = event.needs else return :all_purpose
      if episode.leads_for(now.hand).any(lead => holds(now.facts, lead, state)) { return :payoff }

      // A death wraps its storyline, so no card can steal that one.
      if state.sidelines and state != :dead { :guard_key } else { :long_shot }
    }
  }
}
