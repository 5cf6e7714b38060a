// Who has the device, and so what the page may show and who may move.
import ../rules/cards { Card }
import ../rules/privacy { Turn }
import ../story/cast_list { Listing, cast_list }
import ./game

// The last turn for which someone said that they had the device. It isn't saved or shared, so a
// reload or another tab has to ask again.
var held_for: Turn? = none

pub fn pick_up() { @held_for = privacy.turn_of(game.playback.season) }

pub live awaited = privacy.awaited(game.playback.season, @held_for)

// This is none during a rival's turn, while the device is being passed, and once the episode is
// over.
pub live your_step = privacy.open_step(game.playback.season, @held_for)

pub live shows_a_hand = privacy.whose_hand_shows(game.playback.season, @held_for) is not none

// The only cards that the page may show, or make a hint from.
pub live your_hand: List<Card> = privacy.shown_hand(game.playback.season, @held_for)

pub fn whos_who() -> List<Listing> { cast_list(game.playback.season, @held_for) }
