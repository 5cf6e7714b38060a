import ../rules/bible { Bible }
import ../rules/board { Pitch, solo }
import ../rules/continuity { Scene }
import ../rules/events { Event }
import ../rules/facts { State }
import ../rules/seats { sal, you }
import ../sample_seasons { played_out, positions_of }

fn questions_about(name: Str, board: Board) -> List<Text> {
  cliffhangers(board).filter(question => question.contains(name))
}

test "someone who's poisoned and written out is only asked whether they're really dead" {
  poisoning = solo(:rex, [:poison])
  var by_hand = Board(Bible(), :rex).with_pitch(you, poisoning)
  by_hand.cut(:rex)
  board = if each(true, false) { by_hand } else { played_out(9).earlier[0].board }
  expect board.bible.facts.last() == Fact { who: :rex, state: :grudge }
  expect questions_about("Rex", board) == ["Is Rex really dead, or just renegotiating?"]
}

// Faith marries Rex, and then this happens to him.
fn after_the_wedding(event: Event) -> Board {
  scenes = [
    Scene { event: :inheritance, lead: :faith },
    Scene { event: :wedding, lead: :faith, costar: :rex },
  ]
  Board(Bible(), :rex)
    .with_pitch(you, Pitch { lead: :faith, scenes })
    .with_pitch(sal, solo(:rex, [event]))
}

test "a couple isn't asked about while one of them is gone" {
  expect cliffhangers(after_the_wedding(:disappearance))
    == ["Where is Rex?", "Who is in Faith’s will?", "Did Raven’s finger just move?"]
}

test "someone who has had a question isn't asked about again as half of a couple" {
  expect questions_about("Rex", after_the_wedding(:amnesia)) == ["Will Rex remember any of this?"]
}

// The words by which a reader knows what a question is about.
table gist(state: State) -> Str {
  :dead    => "really dead"
  :missing => "Where is"
  :coma    => "finger just move"
  :jailed  => "prison"
  :amnesia => "remember"
  :secret  => "hiding"
  :rich    => "’s will"
  :grudge  => "smiling"
  :twin    => "the real "
  :in_love => "shut a door"
  :married => "stay married"
}

test "wherever a season stops, its questions are true to the facts and never repeat" (seed: u32) {
  for season in positions_of(seed) {
    board = season.current.board
    questions = cliffhangers(board)
    expect 1 <= questions.size <= 3
    expect State.all.all(state => questions.count(asked => asked.contains(gist(state))) <= 1)
    for who in Character.all {
      asked = questions_about(who.called, board)
      expect asked.size <= 1
      question = asked.first() else continue
      states = board.bible.likeness(who).facts.map(fact => fact.state)
      expect states.any(state => question.contains(gist(state)))
      expect states.all(state => not state.sidelines or question.contains(gist(state)))
    }
  }
}
