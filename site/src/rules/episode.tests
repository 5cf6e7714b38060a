import ./board { solo }
import ./continuity { Conflict }
import ./seats { marge, you }

const death = Fact { who: :odile, state: :dead }

// Rex is on the table, Odile is in the discards, and the deck is all Amnesia.
fn dealt(yours: List<Card>) -> Episode {
  theirs: List<Card> = [:event(:slap), :event(:slap)]
  deck = List.filled(30, Card.event(:amnesia))
  Episode(1, Bible(), Deal {
    first_lead: :rex,
    outcast: :odile,
    hands: [yours, theirs, theirs],
    deck,
  })
}

test "a turn is one draw, at most one pitch, and one discard" {
  var episode = dealt([:event(:evil_twin), :event(:kiss), :event(:slap)])
  expect episode.play(:discard(:event(:kiss))) fails BadMove.out_of_step
  expect episode.play(:take_event) fails BadMove.no_such_card
  episode.play(:draw)
  expect episode.play(:draw) fails BadMove.out_of_step
  episode.play(:air(solo(:rex, [:amnesia])))
  expect episode.play(:air(solo(:rex, [:evil_twin]))) fails BadMove.out_of_step
  episode.play(:discard(:event(:kiss)))
  expect episode.writer() == marge
  episode.play(:take_event)
  expect episode.hand(marge).has(:event(:kiss))
}

test "a pitch needs each of its cards, and a refused one spends none" {
  var episode = dealt([:event(:flashback), :event(:awakening)])
  episode.play(:draw)
  expect episode.play(:air(solo(:faith, [:amnesia, :flashback]))) fails BadMove.no_such_card
  expect episode.play(:air(solo(:rex, [:amnesia, :amnesia]))) fails BadMove.no_such_card
  expect episode.play(:air(solo(:rex, [:amnesia, :awakening]))) fails Conflict.lacks(_)
  expect episode.hand(you).size == 3 and episode.board.played.is_empty()
}

test "a lead who dies goes to the discards, where the next writer can recast them" {
  var episode = dealt([:event(:poison), :event(:kiss)])
  episode.play(:draw)
  episode.play(:air(solo(:rex, [:poison])))
  episode.play(:discard(:event(:kiss)))
  expect episode.discarded_characters == [Character.odile, Character.rex]
  expect episode.play(:recast(:rex, death)) fails BadMove.no_such_fact
  episode.play(:recast(:rex, Fact { who: :rex, state: :dead }))
  expect episode.hand(marge)[0] == :character(:rex)
  expect episode.board.bible.likeness(:rex).facts == [Fact { who: :rex, state: :grudge }]
  expect episode.ratings(you) == 3
}

test "emptying your hand ends the episode and earns the bonus" {
  var episode = dealt([:event(:flashback)])
  episode.play(:draw)
  if each(true, false) {
    episode.play(:air(solo(:rex, [:amnesia, :flashback])))
    expect episode.ratings(you) == 9
  } else {
    episode.play(:air(solo(:rex, [:amnesia])))
    episode.play(:discard(:event(:flashback)))
    expect episode.ratings(you) == 6
  }

  expect episode.step == :over
}

test "otherwise it ends when everyone has had six turns" {
  var episode = dealt([:event(:kiss)])
  for _ in 0..18 {
    episode.play(:draw)
    episode.play(:discard(:event(:amnesia)))
  }

  expect episode.step == :over and episode.act() == 6 and episode.went_out() is none
}
