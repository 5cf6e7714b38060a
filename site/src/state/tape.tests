import ../rules/board { solo }
import ../rules/seats { marge, you }

const first_turn: List<Move> = [:draw, :air(solo(:rex, [:abduction])), :discard(:event(:flashback))]

test "a saved tape plays back to the same position" {
  text = json.encode(Tape { seed: 3, episodes: [first_turn] })
  playback = json.decode<Tape>(text).play_back() else panic("refused")
  expect playback.season.total(you) == 2 and playback.season.current.writer() == marge
  expect playback.last_turns.get(you)
    == "Drew a card. Claimed Rex’s storyline. Discarded Flashback."
}

test "a tape that's blank or breaks the rules has no season" {
  expect Tape {}.play_back() is none
  expect Tape { seed: 3, episodes: [[:draw, :draw]] }.play_back() is none
  expect Tape { seed: 3, episodes: [first_turn, []] }.play_back() is none
}

test "any tape is either refused or played to its end" (tape: Tape) {
  expect (tape.play_back()?.season.current.number else tape.episodes.size) == tape.episodes.size
}
