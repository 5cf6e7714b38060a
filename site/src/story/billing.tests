import ../rules/bible { Bible }
import ../rules/board { Pitch }
import ../rules/continuity { Scene }
import ../rules/events { Event }
import ../rules/season { played_out }

fn questions_about(name: Str, board: Board) -> List<Text> {
  cliffhangers(board).filter(question => question.contains(name))
}

test "someone who's poisoned and written out is only asked whether they're really dead" {
  poisoning = Pitch { lead: :rex, scenes: [Scene { event: :poison, lead: :rex }] }
  var by_hand = Board(Bible(), :rex).with_pitch(:you, poisoning)
  by_hand.cut(:rex)
  board = if each(true, false) { by_hand } else { played_out(9).earlier[0].board }
  expect board.bible.facts.last() == Fact { who: :rex, state: :grudge }
  expect questions_about("Rex", board) == ["Is Rex really dead, or just renegotiating?"]
}

// Faith marries Rex, and then this happens to him.
fn after_the_wedding(event: Event) -> Board {
  scenes = [
    Scene { event: :inheritance, lead: :faith },
    Scene { event: :wedding, lead: :faith, costar: :rex },
  ]
  Board(Bible(), :rex)
    .with_pitch(:you, Pitch { lead: :faith, scenes })
    .with_pitch(:sal, Pitch { lead: :rex, scenes: [Scene { event, lead: :rex }] })
}

test "a couple isn't asked about while one of them is gone" {
  expect cliffhangers(after_the_wedding(:disappearance))
    == ["Where is Rex?", "Who is in Faith’s will?", "Did Raven’s finger just move?"]
}

test "someone who has had a question isn't asked about again as half of a couple" {
  expect questions_about("Rex", after_the_wedding(:amnesia)) == ["Will Rex remember any of this?"]
}
