import random { Rng }
import ./bible { Beat }
import ./cards { Card }
import ./cast { Character }
import ./events { Event }
import ./facts { facts_about }
import ./ideas { ideas_for }
import ./rival

// The rivals' strategy plays all three hands.
pub fn played_out(seed: Int) -> Season {
  var season = Season(seed)
  while not season.is_over() { advance(edit season) }
  season
}

fn advance(edit season: Season) {
  if season.current.step == :over { return season.start_next_episode() }
  season.play(rival.choose_move(season.current))
}

// Any move that the rules allow, so that a season goes where the rivals' strategy never would. It
// writes when it can three times in four.
pub fn whim(episode: Episode, edit rng: Rng) -> Move {
  (writer, known) = (episode.writer(), episode.board.bible.facts)
  var moves = List<Move>()
  if episode.step == :drawing {
    moves.push(:draw)
    if not episode.discarded_events.is_empty() { moves.push(:take_event) }
    if rng.choice(episode.discarded_characters) is some(who) {
      moves.push(:recast(who, rng.choice(facts_about(known, who)) else panic("nothing to cancel")))
    }
  } else if episode.step == :writing and rng.below(4) > 0 {
    moves = episode.leads_for(writer)
      .flat_map(lead => ideas_for(episode.board, known, episode.hand(writer), lead))
      .map(idea => Move.air(idea.pitch))
  }

  rng.choice(moves) else :discard(rng.choice(episode.hand(writer)) else panic("empty hand"))
}

// The season after each move of one that's played on whims, starting with its first deal.
pub fn positions_of(seed: Int) -> List<Season> {
  var season = Season(seed), rng = random.new(seed), positions: List<Season> = [season]
  while not season.is_over() {
    if season.current.step == :over {
      season.start_next_episode()
    } else {
      season.play(whim(season.current, edit rng))
    }

    positions.push(season)
  }

  positions
}

fn every_card(episode: Episode) -> List<Card> {
  characters = episode.discarded_characters + episode.board.on_set()
  played = episode.discarded_events + episode.board.scenes().map(scene => scene.event)
  var all = characters.map(who => Card.character(who)) + played.map(event => Card.event(event))
  all.extend(episode.deck)
  for writer in Writer.all { all.extend(episode.hand(writer)) }
  all
}

test "no card is lost or copied, and every discarded character has a fact to cancel" {
  var season = Season(each(0..12))
  while not season.is_over() {
    advance(edit season)
    all = every_card(season.current)
    expect Character.all.all(who => all.count(card => card == :character(who)) == 1)
    expect Event.all.all(event => all.count(card => card == :event(event)) == event.copies)
    for who in season.current.discarded_characters {
      expect not facts_about(season.current.board.bible.facts, who).is_empty()
    }
  }
}

test "facts and history carry over from one episode to the next" {
  season = played_out(1)
  (first, second) = (season.earlier[0].board, season.earlier[1].board)
  count = first.bible.history.size
  expect second.bible.history[..count] == first.bible.history
  expect second.bible.history[count].before == first.bible.facts
}

test "an episode can't be skipped, and there's no fourth" {
  var fresh = Season(1), finished = played_out(1)
  expect fresh.start_next_episode() fails BadMove.out_of_step
  expect finished.start_next_episode() fails BadMove.out_of_step
}

// A storyline as a scorekeeper would note it down.
data Tally { lead: Character, owner: Writer, stars: Int, is_open: Bool }

test "the ratings agree with a scorekeeper's notes" (seed: u32) {
  var season = Season(seed), rng = random.new(seed), totals = [0, 0, 0]
  for number in 1..=3 {
    if number > 1 { season.start_next_episode() }
    var tallies = List<Tally>(), held = [9, 9, 9], seat = number - 1
    var opener: Character? = season.current.board.storylines[0].lead
    while season.current.step != :over {
      move = whim(season.current, edit rng)
      season.play(move)
      match move {
        :draw | :take_event | :recast(_, _) => held[seat] += 1
        :air(pitch) => {
          var stars = pitch.scenes.sum(scene => scene.event.ratings)
          held[seat] -= pitch.scenes.size
          if tallies.find_where(tally => tally.is_open and tally.lead == pitch.lead) is some(at) {
            stars += tallies.remove(at).stars
          } else if opener == pitch.lead {
            opener = none
          } else {
            held[seat] -= 1
          }

          is_open = pitch.scenes.last()?.event.gives != :dead
          tallies.push(Tally { lead: pitch.lead, owner: Writer.all[seat], stars, is_open })
        }
        :discard(_) => {
          held[seat] -= 1
          seat = (seat + 1) % 3
        }
      }

      for position, writer in Writer.all {
        stars = tallies.filter(tally => tally.owner == writer).sum(tally => tally.stars)
        bonus = if held[position] == 0 { 5 } else { 0 }
        expect season.current.ratings(writer) == stars + bonus
        expect season.total(writer) == totals[position] + stars + bonus
        if season.current.step == :over { totals[position] += stars + bonus }
      }

      board = season.current.board
      for position, storyline in board.storylines {
        expect board.cards_in(position).all(card => card.scene.lead == storyline.lead)
        worth = board.worth(position)
        expect worth == 0
          or tallies.any(tally => tally.lead == storyline.lead and tally.stars == worth)
      }
    }
  }

  expect season.leaders() == Writer.all.filter(writer => totals[Int(writer)] == totals.max())
}

test "a rival's move is accepted, however the season has gone" (seed: u32) {
  for season in positions_of(seed) {
    if season.current.step == :over { continue }
    var episode = copy season.current
    expect episode.play(rival.choose_move(season.current)) succeeds
  }
}

// The recap tells the history, so whatever this leaves out or makes up, the recap would too.
test "the history has each scene, write-out and recasting that was played, and no more" (
  seed: u32,
) {
  var season = Season(seed), rng = random.new(seed)
  for number in 1..=3 {
    if number > 1 { season.start_next_episode() }
    var beats = List<Beat>()
    while season.current.step != :over {
      move = whim(season.current, edit rng)
      season.play(move)
      match move {
        :air(pitch) => {
          beats.extend(pitch.scenes.map(scene => Beat.scene(scene)))
          if pitch.scenes.last()?.event.gives == :dead { beats.push(:cut(pitch.lead)) }
        }
        :recast(who, canceled) => beats.push(:recast(who, canceled))
        :discard(:character(who)) => beats.push(:cut(who))
        else => {}
      }
    }

    board = season.current.board
    expect board.bible.history[board.first_entry..].map(entry => entry.beat) == beats
  }
}
