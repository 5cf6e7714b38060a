import ./cards { Card }
import ./cast { Character }
import ./events { Event }
import ./facts { facts_about }
import ./rival

// The rivals' strategy plays all three hands.
pub fn played_out(seed: Int) -> Season {
  var season = Season(seed)
  while not season.is_over() { advance(edit season) }
  season
}

fn advance(edit season: Season) {
  if season.current.step == :over { return season.start_next_episode() }
  season.play(rival.choose_move(season.current))
}

fn every_card(episode: Episode) -> List<Card> {
  characters = episode.discarded_characters + episode.board.on_set()
  played = episode.discarded_events + episode.board.scenes().map(scene => scene.event)
  var all = characters.map(who => Card.character(who)) + played.map(event => Card.event(event))
  all.extend(episode.deck)
  for writer in Writer.all { all.extend(episode.hand(writer)) }
  all
}

test "no card is lost or copied, and every discarded character has a fact to cancel" {
  var season = Season(each(0..12))
  while not season.is_over() {
    advance(edit season)
    all = every_card(season.current)
    expect Character.all.all(who => all.count(card => card == :character(who)) == 1)
    expect Event.all.all(event => all.count(card => card == :event(event)) == event.copies)
    for who in season.current.discarded_characters {
      expect not facts_about(season.current.board.bible.facts, who).is_empty()
    }
  }
}

test "facts and history carry over from one episode to the next" {
  season = played_out(1)
  (first, second) = (season.earlier[0].board, season.earlier[1].board)
  count = first.bible.history.size
  expect second.bible.history[..count] == first.bible.history
  expect second.bible.history[count].before == first.bible.facts
}

test "an episode can't be skipped, and there's no fourth" {
  var fresh = Season(1), finished = played_out(1)
  expect fresh.start_next_episode() fails BadMove.out_of_step
  expect finished.start_next_episode() fails BadMove.out_of_step
}
