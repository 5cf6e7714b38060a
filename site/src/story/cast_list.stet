// Who's who in Port Regret, as the person at the device may know it.
import ../rules/bible { Bible, Likeness }
import ../rules/cards { Card }
import ../rules/cast { Character }
import ../rules/episode { Episode }
import ../rules/privacy { Turn, shown_hand }
import ../rules/season { Season }
import ./biography { biography }

// These are in the order of the list. The deck and the hidden hands are one place, since telling
// them apart would give cards away.
pub table Place | label: Str {
  hand          | "In your hand"
  on_set        | "On the table"
  discards      | "In the discards"
  unseen        | "In the deck or a hidden hand"
}

pub data Listing { likeness: Likeness, place: Place, biography: List<Text> }

// Where a card really is, if the person at the device can see it there.
spec fn Listing.is_well_placed(self, episode: Episode, shown: [Card]) -> Bool {
  who = @likeness.who
  (@place == :hand) == shown.has(:character(who))
    and (@place == :on_set) == episode.board.is_on_set(who)
    and (@place == :discards) == episode.discarded_characters.has(who)
}

spec fn is_in_one_place(who: Character, episode: Episode, shown: [Card]) -> Bool {
  (is_on_set, is_discarded) = (episode.board.is_on_set(who), episode.discarded_characters.has(who))
  not (is_on_set and is_discarded)
    and not (shown.has(:character(who)) and (is_on_set or is_discarded))
}

spec fn Listing.agrees_with(self, bible: Bible) -> Bool {
  who = @likeness.who
  @likeness == bible.likeness(who)
    and @likeness.facts == bible.facts.filter(fact => fact.who == who or fact.partner == who)
    and @biography == biography(bible, who)
}

spec fn Listing.comes_before(self, other: Listing) -> Bool {
  match (@place, other.place) {
    (:hand, :on_set | :discards | :unseen)
      | (:on_set, :discards | :unseen)
      | (:discards, :unseen) => true
    else => @place == other.place and Int(@likeness.who) <= Int(other.likeness.who)
  }
}

// `held_for` is the last turn for which someone said that they had the device.
pub fn cast_list(season: Season, held_for: Turn?) -> List<Listing> {
  claim is_permutation(result.map(listing => listing.likeness.who), Character.all)
  claim every listing in result { listing.agrees_with(season.current.board.bible) }
  claim every listing in result {
    listing.is_well_placed(season.current, shown_hand(season, held_for))
  }

  claim every later in 1..result.size { result[later - 1].comes_before(result[later]) }

  shown = shown_hand(season, held_for)

  // There's only one card for each character.
  prove every who: Character { is_in_one_place(who, season.current, shown) } by {
    prove season.current.copies_of(:character(who)) == 1
  }

  listings = Character.all.map(who => listing_for(who, season.current, shown))
  prove listings.map(listing => listing.likeness.who) == Character.all
  listings.sorted_by(listing => (Int(listing.place), Int(listing.likeness.who)))
}

// However the other cards lie among the deck and the hidden hands, the list is the same.
pub proof fn gives_no_card_away(
  one: Season,
  other: Season,
  held_for: Turn?,
  other_held_for: Turn?,
) {
  require identical(one.current.board, other.current.board)
  require one.current.discarded_characters == other.current.discarded_characters
  require shown_hand(one, held_for) == shown_hand(other, other_held_for)
  claim cast_list(one, held_for) == cast_list(other, other_held_for)
}

fn listing_for(who: Character, episode: Episode, shown: [Card]) -> Listing {
  claim result.likeness.who == who and result.agrees_with(episode.board.bible)
  claim if is_in_one_place(who, episode, shown) { result.is_well_placed(episode, shown) }

  place: Place = if shown.has(:character(who)) {
    :hand
  } else if episode.board.on_set().has(who) {
    :on_set
  } else if episode.discarded_characters.has(who) {
    :discards
  } else {
    :unseen
  }

  bible = episode.board.bible
  Listing { likeness: bible.likeness(who), place, biography: biography(bible, who) }
}
