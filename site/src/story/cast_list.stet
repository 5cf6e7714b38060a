// Who's who in Port Regret, as the person at the device may know it.
import ../rules/bible { Likeness }
import ../rules/cards { Card }
import ../rules/cast { Character }
import ../rules/episode { Episode }
import ../rules/privacy { Turn, shown_hand }
import ../rules/season { Season }
import ./narration { biography }

// These are in the order of the list. The deck and the hidden hands are one place, since telling
// them apart would give cards away.
pub table Place | label: Str {
  hand          | "In your hand"
  on_set        | "On the table"
  discards      | "In the discards"
  unseen        | "In the deck or a hidden hand"
}

pub data Listing { likeness: Likeness, place: Place, history: List<Text> }

// `claimed` is the last turn for which someone said that they had the device.
pub fn cast_list(season: Season, claimed: Turn?) -> List<Listing> {
  shown = shown_hand(season, claimed)
  Character.all
    .map(who => listing_for(who, season.current, shown))
    .sorted_by(listing => (Int(listing.place), Int(listing.likeness.who)))
}

fn listing_for(who: Character, episode: Episode, shown: [Card]) -> Listing {
  place: Place = if shown.has(:character(who)) {
    :hand
  } else if episode.board.on_set().has(who) {
    :on_set
  } else if episode.discarded_characters.has(who) {
    :discards
  } else {
    :unseen
  }

  bible = episode.board.bible
  Listing { likeness: bible.likeness(who), place, history: biography(bible, who) }
}
