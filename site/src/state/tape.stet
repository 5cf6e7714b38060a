// A season is saved as its seed, its seats and its moves. Loading plays those through the rules
// again, so no saved text can put the game in a state that the rules forbid.
import json { Json }
import ../rules/cards { Card }
import ../rules/episode { Move }
import ../rules/season { Season }
import ../rules/seats { Seat, Seats, Writer, usual_seats }
import ../story/news

// There's a list of moves for each episode that has been dealt. A save from before there were seats
// has the usual ones.
pub data Tape { seed: Int = 0, seats: List<Seat> = usual_seats, episodes: List<List<Move>> = [] }

pub Tape is Json

// The seed doesn't count, since it means nothing until an episode is dealt.
pub fn Tape.is_blank(self) -> Bool { @episodes.is_empty() and @seats == usual_seats }

// `last_turns` says what each writer did in their latest turn of this episode. `drawn` is where the
// latest card to be drawn went in its writer's hand.
pub data Playback { season: Season, last_turns: Map<Writer, Text> = Map(), drawn: Int? = none }

// Returns none if the tape has no episode, or has seats or a move that the rules refuse.
pub fn Tape.play_back(self) -> Playback? {
  if @episodes.is_empty() { return none }
  seats = try Seats.restore(@seats)
  var playback = Playback { season: Season(@seed, seats) }
  for number, moves in @episodes {
    if number > 0 {
      playback.season.start_next_episode() catch _ { return none }
    }

    playback.last_turns.clear()
    for move in moves {
      playback.play(move) catch _ { return none }
    }
  }

  playback
}

fn Playback.play(edit self, move: Move) {
  (writer, step) = (@season.current.writer(), @season.current.step)
  report = news.report(@season.current, @season.seats, move)
  held: List<Card> = @season.current.hand(writer)
  @season.play(move)
  if step == :drawing {
    @last_turns[writer] = report
    @drawn = first_difference(held, @season.current.hand(writer))
  } else {
    @last_turns.get_or_insert(writer, "").add(" {report}")
  }
}

fn first_difference(shorter: [Card], longer: [Card]) -> Int {
  for position, card in shorter {
    if longer[position] != card { return position }
  }

  shorter.size
}
