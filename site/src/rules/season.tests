import ../sample_seasons { play_season, played_out, whim }
import ./bible { Beat }
import ./cards { Card }
import ./cast { Character }
import ./events { Event }
import ./facts { facts_about }
import ./seats { table_for }

fn every_card(episode: Episode) -> List<Card> {
  characters = episode.discarded_characters + episode.board.on_set()
  played = episode.discarded_events + episode.board.scenes().map(scene => scene.event)
  var all = characters.map(who => Card.character(who)) + played.map(event => Card.event(event))
  all.extend(episode.deck)
  for writer in 0..episode.writer_count() { all.extend(episode.hand(writer)) }
  all
}

test "no card is lost or copied, and every discarded character has a fact to cancel" {
  (seed, writers) = (each(0..12), each(2, 3, 4))
  _ = play_season(seed, table_for(writers), :strategy, episodes_for(writers), season => {
    all = every_card(season.current)
    expect Character.all.all(who => all.count(card => card == :character(who)) == 1)
    expect Event.all.all(event => all.count(card => card == :event(event)) == event.copies)
    for who in season.current.discarded_characters {
      expect not facts_about(season.current.board.bible.facts, who).is_empty()
    }
  })
}

test "facts and history carry over from one episode to the next" {
  season = played_out(1)
  (first, second) = (season.earlier[0].board, season.earlier[1].board)
  count = first.bible.history.size
  expect second.bible.history[..count] == first.bible.history
  expect second.bible.history[count].before == first.bible.facts
}

test "an episode can't be skipped, and none follows the finale" {
  writers = each(2, 3, 4)
  var fresh = Season(1, table_for(writers)), finished = played_out(1, writers: writers)
  expect fresh.start_next_episode() fails BadMove.out_of_step
  expect finished.start_next_episode() fails BadMove.out_of_step
}

test "the seats open in turn, and each has six turns in an episode that nobody ends" {
  (writers, deck, openers): (Int, Int, List<Int>) =
    each((2, 57, [0, 1, 0, 1]), (3, 48, [0, 1, 2]), (4, 39, [0, 1, 2, 3]))
  var season = Season(3, table_for(writers))
  for position, opener in openers {
    if position > 0 { season.start_next_episode() }
    expect season.current.deck.size == deck
    for turn in 0..6 * writers {
      writer = (opener + turn) % writers
      expect season.current.writer() == writer and season.current.act() == turn / writers + 1
      season.play(:draw)
      season.play(:discard(season.current.hand(writer)[0]))
    }

    expect season.current.step == :over
  }

  expect season.is_over()
}

test "a deal doesn't depend on who sits where" (seed: u32) {
  others = Seats([:rival(:bev), :person("Ann"), :person("Bob")])
  expect Season(seed, others).current == Season(seed, Seats.usual()).current
}

// A storyline as a scorekeeper would note it down.
data Tally { lead: Character, owner: Writer, stars: Int, is_open: Bool }

test "the ratings agree with a scorekeeper's notes" (seed: u32) {
  writers = 2 + seed % 3
  var season = Season(seed, table_for(writers)), rng = random.new(seed)
  var totals = List.filled(writers, 0)
  for number in 1..=(if writers == 3 { 3 } else { 4 }) {
    if number > 1 { season.start_next_episode() }
    var tallies = List<Tally>(), held = List.filled(writers, 9), seat = (number - 1) % writers
    var unclaimed: Character? = season.current.board.storylines[0].lead
    while season.current.step != :over {
      move = whim(season.current, edit rng)
      season.play(move)
      match move {
        :draw | :take_event | :recast(_, _) => held[seat] += 1
        :air(pitch) => {
          var stars = pitch.scenes.sum(scene => scene.event.ratings)
          held[seat] -= pitch.scenes.size
          if tallies.find_where(tally => tally.is_open and tally.lead == pitch.lead) is some(at) {
            stars += tallies.remove(at).stars
          } else if unclaimed == pitch.lead {
            unclaimed = none
          } else {
            held[seat] -= 1
          }

          is_open = pitch.scenes.last()?.event.gives != :dead
          tallies.push(Tally { lead: pitch.lead, owner: seat, stars, is_open })
        }
        :discard(_) => {
          held[seat] -= 1
          seat = (seat + 1) % writers
        }
      }

      for writer in 0..writers {
        stars = tallies.filter(tally => tally.owner == writer).sum(tally => tally.stars)
        bonus = if held[writer] == 0 { 5 } else { 0 }
        expect season.current.ratings(writer) == stars + bonus
        expect season.total(writer) == totals[writer] + stars + bonus
        if season.current.step == :over { totals[writer] += stars + bonus }
      }

      board = season.current.board
      for position, storyline in board.storylines {
        expect board.cards_in(position).all(card => card.scene.lead == storyline.lead)
        worth = board.worth(position)
        expect worth == 0
          or tallies.any(tally => tally.lead == storyline.lead and tally.stars == worth)
      }
    }
  }

  expect season.leaders() == season.seats.writers().filter(writer => totals[writer] == totals.max())
}

// The recap tells the history, so whatever this leaves out or makes up, the recap would too.
test "the history has each scene, write-out and recasting that was played, and no more" (
  seed: u32,
) {
  var season = Season(seed, table_for(2 + seed % 3)), rng = random.new(seed)
  for number in 1..=season.episode_count() {
    if number > 1 { season.start_next_episode() }
    var beats = List<Beat>()
    while season.current.step != :over {
      move = whim(season.current, edit rng)
      season.play(move)
      match move {
        :air(pitch) => {
          beats.extend(pitch.scenes.map(scene => Beat.scene(scene)))
          if pitch.scenes.last()?.event.gives == :dead { beats.push(:cut(pitch.lead)) }
        }
        :recast(who, canceled) => beats.push(:recast(who, canceled))
        :discard(:character(who)) => beats.push(:cut(who))
        else => {}
      }
    }

    board = season.current.board
    expect board.bible.history[board.first_entry..].map(entry => entry.beat) == beats
  }
}
