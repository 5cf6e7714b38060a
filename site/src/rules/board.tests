import ./continuity { Conflict }
import ./seats { marge, sal, you }

// A pitch of events that have no co-star.
pub fn solo(lead: Character, events: [Event]) -> Pitch {
  Pitch { lead, scenes: events.map(event => Scene { event, lead }) }
}

fn duet(event: Event, lead: Character, costar: Character) -> Pitch {
  Pitch { lead, scenes: [Scene { event, lead, costar }] }
}

test "a new storyline takes two events, and an extension one or two" {
  board = Board(Bible(), :rex)
  long = solo(:raven, [:awakening, :inheritance, :amnesia])
  expect board.with_pitch(you, solo(:raven, [:awakening])) fails BadPitch.too_short
  expect board.with_pitch(you, solo(:rex, [])) fails BadPitch.too_short
  expect board.with_pitch(you, long) fails BadPitch.too_long
  expect board.with_pitch(you, solo(:raven, [:awakening, :amnesia])).ratings(you) == 5
  expect board.with_pitch(you, solo(:rex, [:amnesia])).ratings(you) == 1
}

test "the order of the events matters" {
  board = Board(Bible(), :rex)
  expect board.with_pitch(you, solo(:raven, [:amnesia, :awakening])) fails Conflict.contradicts(_)
}

test "extending a rival's storyline steals all of its ratings, and no others" {
  board = Board(Bible(), :rex)
    .with_pitch(marge, solo(:rex, [:amnesia]))
    .with_pitch(marge, solo(:raven, [:awakening, :amnesia]))
    .with_pitch(you, solo(:raven, [:flashback]))
  expect [you, marge, sal].map(writer => board.ratings(writer)) == [8, 1, 0]
  expect (board.worth(0), board.worth(1)) == (1, 8)
}

test "a pitch opens, claims, extends or steals, by who has its lead's storyline" {
  board = Board(Bible(), :rex).with_pitch(marge, solo(:raven, [:awakening, :amnesia]))
  expect board.taking(you, :faith) == :opening and board.taking(you, :rex) == :claiming
  expect board.taking(marge, :raven) == :extending
  expect board.taking(you, :raven) == :stealing(1, marge)
  expect board.with_pitch(sal, solo(:rex, [:poison])).taking(you, :rex) == :opening
}

test "a death wraps a storyline, and its lead's return starts another" {
  wrapped = Board(Bible(), :rex).with_pitch(sal, solo(:rex, [:poison]))
  expect wrapped.on_set().is_empty()

  board = wrapped.with_pitch(you, solo(:rex, [:resurrection, :amnesia]))
  expect [you, marge, sal].map(writer => board.ratings(writer)) == [7, 0, 3]
}

test "each wrapped storyline keeps its own face, however often its lead is recast" {
  death = Fact { who: :rex, state: :dead }
  var board = Board(Bible(), :rex).with_pitch(sal, solo(:rex, [:poison]))
  expect board.recast(:rex, death)
  board = board.with_pitch(you, solo(:rex, [:inheritance, :poison]))
  expect board.recast(:rex, death)
  board = board.with_pitch(you, solo(:rex, [:inheritance, :amnesia]))
  expect List.filled_by(3, storyline => board.likeness_in(storyline).actor) == [0, 1, 2]
}

test "a death that's undone in the same turn wraps nothing" {
  board = Board(Bible(), :rex).with_pitch(sal, solo(:rex, [:poison, :resurrection]))
  expect board.on_set() == [Character.rex]
}

test "a co-star has to be on the table, unless the scene is about their own relationship" {
  board = Board(Bible(), :vivica)
  expect board.with_pitch(you, duet(:kiss, :vivica, :rex)) fails BadPitch.costar_off_set
  expect board.with_pitch(you, duet(:divorce, :vivica, :thorne)).ratings(you) == 3
}

test "a divorce from the wrong person is refused for the marriage that isn't on record" {
  board = Board(Bible(), :vivica).with_pitch(sal, solo(:rex, [:amnesia, :evil_twin]))
  expect board.with_pitch(you, duet(:divorce, :vivica, :rex)) fails Conflict.lacks(Fact {
    who: :vivica,
    state: :married,
    partner: some(:rex),
  })
}
