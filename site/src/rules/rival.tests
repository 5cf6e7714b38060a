import ./bible { Bible }
import ./cards { Deal }

fn dealt(hand: List<Card>) -> Episode {
  deck: List<Card> = [:event(:witness)]
  Episode(1, Bible(), Deal { opener: :rex, outcast: :odile, hands: [hand, hand, hand], deck })
}

test "a rival recasts a character when canceling the right fact opens a storyline" {
  episode = dealt([:event(:revenge), :event(:jailbreak), :event(:divorce), :event(:divorce)])
  expect choose_move(episode, :marge) == :recast(:odile, Fact { who: :odile, state: :dead })
}

test "Marge leaves a lead in a coma to guard the storyline, where Sal grabs the ratings" {
  rival = each(Rival.marge, Rival.sal)
  var episode = dealt([
    :event(:staircase), :event(:divorce), :event(:divorce), :event(:amnesia),
    :event(:flashback),
  ])
  episode.play(:draw)
  episode.play(choose_move(episode, rival))
  expect holds(episode.board.bible.facts, :rex, :coma) == (rival == :marge)
}
