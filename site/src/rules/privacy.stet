// Whose cards may show, when people share a device.
import ./cards { Card }
import ./episode { Move, Step }
import ./season { Season }
import ./seats { Seat, Writer }

// One turn of one season. A person takes the device for just one of these.
pub data Turn { seed: Int, seats: List<Seat>, episode: Int, turns_taken: Int }

pub fn turn_of(season: Season) -> Turn {
  Turn {
    seed: season.seed,
    seats: season.seats.all,
    episode: season.current.number,
    turns_taken: season.current.turns_taken,
  }
}

spec fn has_company(season: Season) -> Bool {
  season.seats.all.count(seat => seat is :person(_)) >= 2
}

spec fn is_persons_turn(season: Season) -> Bool {
  season.current.step != :over and season.seats.all[season.current.writer()] is :person(_)
}

// The step that the person at the device may take. `held_for` is the last turn for which someone
// said that they had the device.
pub fn open_step(season: Season, held_for: Turn?) -> Step? {
  claim (result is not none)
    == (is_persons_turn(season) and (not has_company(season) or held_for == turn_of(season)))
  claim if result is some(step) { step == season.current.step }

  if person_to_move(season) is none or awaited(season, held_for) is not none { return none }
  season.current.step
}

// The person whom the device has to be passed to.
pub fn awaited(season: Season, held_for: Turn?) -> Writer? {
  claim (result is not none)
    == (is_persons_turn(season) and has_company(season) and held_for != turn_of(season))
  claim if result is some(writer) { writer == season.current.writer() }

  if season.seats.lone_person() is not none or held_for == turn_of(season) { return none }
  person_to_move(season)
}

fn person_to_move(season: Season) -> Writer? {
  writer = season.current.writer()
  if season.current.step == :over or season.seats.rival_at(writer) is not none { return none }
  writer
}

// This is none while every hand is face down.
pub fn whose_hand_shows(season: Season, held_for: Turn?) -> Writer? {
  claim (result is not none)
    == (not has_company(season) or (is_persons_turn(season) and held_for == turn_of(season)))

  if season.seats.lone_person() is some(writer) { return writer }
  if open_step(season, held_for) is none { return none }
  season.current.writer()
}

// The only cards in any hand that may show.
pub fn shown_hand(season: Season, held_for: Turn?) -> [Card] {
  claim if has_company(season) {
    if is_persons_turn(season) and held_for == turn_of(season) {
      result == season.current.hand(season.current.writer())
    } else {
      result.is_empty()
    }
  }

  claim every writer, seat in season.seats.all {
    if seat is :person(_) and not has_company(season) { result == season.current.hand(writer) }
  }

  writer = whose_hand_shows(season, held_for) else return []
  season.current.hand(writer)
}

// Taking the device is good for no other turn, even the same person's in the next episode.
pub proof fn each_turn_is_asked_for(earlier: Season, later: Season) {
  require has_company(later)
  require earlier.current.number != later.current.number
    or earlier.current.turns_taken != later.current.turns_taken
  claim shown_hand(later, turn_of(earlier)).is_empty()
    and open_step(later, turn_of(earlier)) is none
}

pub proof fn a_discard_hides_the_hand(season: Season, card: Card) {
  require has_company(season), season.current.permits(:discard(card))
  claim shown_hand(after(season, :discard(card)), turn_of(season)).is_empty()
}

spec fn after(season: Season, move: Move) -> Season {
  var later = season
  later.play(move) catch _ { return season }
  later
}
