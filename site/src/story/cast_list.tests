import ../rules/privacy { turn_of }
import ../rules/seats { Seats, people, you }
import ../sample_seasons { positions_of }

fn names_in(place: Place, listings: [Listing]) -> List<Character> {
  listings.filter(listing => listing.place == place).map(listing => listing.likeness.who)
}

test "the list is your hand, the table, the discards and the rest" (seed: u32) {
  set_time_limit(2m)
  for season in positions_of(seed) {
    episode = season.current
    held = episode.hand(you).filter_map(card => card.as_character())
    leads = episode.board.storylines.filter(line => not line.is_wrapped).map(line => line.lead)
    var hidden = copy episode.deck
    for rival in season.seats.writers()[1..] { hidden.extend(episode.hand(rival)) }

    var expected = List<(Character, Place)>()
    for (place, pile) in [
      (Place.hand, held),
      (Place.on_set, leads),
      (Place.discards, episode.discarded_characters),
      (Place.unseen, hidden.filter_map(card => card.as_character())),
    ] {
      for who in Character.all {
        if pile.has(who) { expected.push((who, place)) }
      }
    }

    expect cast_list(season, none).map(listing => (listing.likeness.who, listing.place)) == expected
  }
}

test "with company, only the person who has taken the device has a hand in the list" {
  var season = Season(3, Seats(people(["Ann", "Bob"])))
  expect names_in(:hand, cast_list(season, none)).is_empty()

  anns_turn = turn_of(season)
  expect names_in(:hand, cast_list(season, anns_turn)) == [Character.vivica, :thorne]
  season.play(:draw)
  season.play(:discard(:event(:flashback)))
  expect names_in(:hand, cast_list(season, anns_turn)).is_empty()
  expect names_in(:hand, cast_list(season, turn_of(season))) == [Character.brick, :faith]
}
