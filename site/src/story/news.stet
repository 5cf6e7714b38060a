// What the other players see of a move.
import ../rules/board { Board }
import ../rules/cast { Character }
import ../rules/episode { Episode, Move, going_out_bonus }
import ../rules/names { in_mid_sentence }
import ../rules/seats { Seats, Writer }

// `episode` is as it was before the move. A card from the deck is private, so it isn't named.
pub fn report(episode: Episode, seats: Seats, move: Move) -> Text {
  match move {
    :draw => "Drew a card."
    :take_event => "Took {episode.discarded_events.last()?.title else "nothing"}."
    :recast(who, _) => "Recast {who.called}."
    :air(pitch) => report_pitch(episode.board, seats, episode.writer(), pitch.lead)
    :discard(card) => "Discarded {card.title()}."
  }
}

fn report_pitch(board: Board, seats: Seats, writer: Writer, lead: Character) -> Text {
  match board.taking(writer, lead) {
    :opening => "Opened {lead.called}’s storyline."
    :claiming => "Claimed {lead.called}’s storyline."
    :extending => "Extended {lead.called}’s storyline."
    :stealing(_, victim) => "Stole {lead.called} from {in_mid_sentence(seats.name_of(victim))}!"
  }
}

pub fn ending(episode: Episode, seats: Seats) -> Text {
  writer = episode.went_out() else return "The episode has run out of airtime."
  "{seats.name_of(writer)} went out, for a bonus of {going_out_bonus} ★."
}
