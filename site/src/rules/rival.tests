import ../sample_seasons { positions_of }
import ./bible { Bible }
import ./board { solo }
import ./cards { Card, Deal }

fn dealt(hand: List<Card>) -> Episode {
  deck: List<Card> = [:event(:witness)]
  Episode(1, Bible(), Deal { first_lead: :rex, outcast: :odile, hands: [hand, hand, hand], deck })
}

test "a rival recasts a character when canceling the right fact opens a storyline" {
  episode = dealt([:event(:revenge), :event(:jailbreak), :event(:divorce), :event(:divorce)])
  expect choose_move(episode, :marge) == :recast(:odile, Fact { who: :odile, state: :dead })
}

test "Marge leaves a lead in a coma to guard the storyline, where Sal grabs the ratings" {
  rival = each(Rival.marge, Rival.sal)
  var episode = dealt([
    :event(:staircase), :event(:divorce), :event(:divorce), :event(:amnesia),
    :event(:flashback),
  ])
  episode.play(:draw)
  episode.play(choose_move(episode, rival))
  expect holds(episode.board.bible.facts, :rex, :coma) == (rival == :marge)
}

test "Bev steals a poor storyline, where Marge and Sal open a rich one" {
  rival = each(Rival.all)
  var episode = dealt([
    :character(:gale), :event(:amnesia), :event(:evil_twin), :event(:entrance), :event(:staircase),
    :event(:divorce), :event(:divorce),
  ])
  episode.play(:draw)
  episode.play(:air(solo(:rex, [:amnesia])))
  episode.play(:discard(:event(:divorce)))
  episode.play(:take_event)
  episode.play(choose_move(episode, rival))
  expect episode.ratings(0) == if rival == :bev { 0 } else { 1 }
}

test "Bev steals whenever she can" (seed: u32) {
  for season in positions_of(seed) {
    (episode, board) = (season.current, season.current.board)
    if episode.step != :writing { continue }
    loot = board.storylines
      .filter(
        line => not line.is_wrapped and line.owner is some(owner) and owner != episode.writer()
      )
      .map(line => line.lead)
      .filter(
        lead => not ideas_for(board, board.bible.facts, episode.hand(episode.writer()), lead)
          .is_empty()
      )
    if not loot.is_empty() {
      expect choose_move(episode, :bev) is :air(pitch) and loot.has(pitch.lead)
    }
  }
}

test "a rival's move is accepted, however the season has gone" (seed: u32) {
  for season in positions_of(seed) {
    if season.current.step == :over { continue }
    for who in Rival.all {
      var episode = copy season.current
      expect episode.play(choose_move(season.current, who)) succeeds
    }
  }
}
