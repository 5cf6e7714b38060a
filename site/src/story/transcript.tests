import ../sample_seasons { positions_of }
import ./narration { narrate }

test "the text to copy has each of the episode's events once, in order" (seed: u32) {
  season = positions_of(seed).last() else panic("no positions")
  for episode in season.episodes() {
    text = plain_text(episode, season.before(episode))
    var read_to = 0
    for card in episode.board.played {
      (before, some(after)) =
        text.cut_text(narrate(episode.board.bible, card.entry)) else panic("an event is missing")
      expect before.size >= read_to and not after.contains(narrate(episode.board.bible, card.entry))
      read_to = text.size - after.size
    }
  }
}
