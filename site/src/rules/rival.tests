import ./bible { Bible }
import ./cards { Deal }

// Marge opens the second episode, and Sal the third.
fn dealt(number: Int, hand: List<Card>) -> Episode {
  deck: List<Card> = [:event(:witness)]
  Episode(number, Bible(), Deal { opener: :rex, outcast: :odile, hands: [hand, hand, hand], deck })
}

test "a rival recasts a character when canceling the right fact opens a storyline" {
  episode = dealt(2, [:event(:revenge), :event(:jailbreak), :event(:divorce), :event(:divorce)])
  expect choose_move(episode) == :recast(:odile, Fact { who: :odile, state: :dead })
}

test "Marge leaves a lead in a coma to guard the storyline, where Sal grabs the ratings" {
  number = each(2, 3)
  var episode = dealt(number, [
    :event(:staircase), :event(:divorce), :event(:divorce), :event(:amnesia),
    :event(:flashback),
  ])
  episode.play(:draw)
  episode.play(choose_move(episode))
  expect holds(episode.board.bible.facts, :rex, :coma) == (number == 2)
}
