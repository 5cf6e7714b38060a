// Helpers that play seasons for the tests to look at.
import random { Rng }
import ./rules/episode { Episode, Move, Step, acts }
import ./rules/facts { facts_about }
import ./rules/ideas { ideas_for }
import ./rules/rival
import ./rules/season { Season, episodes_for }
import ./rules/seats { Seat, Seats, Writer, WriterCount, people, table_for, usual_seats }
import ./state/tape { Tape }

// With this seed, Rex is on the table and is rich, and Odile is in the discards and is dead. You
// hold Vivica, Thorne, Elopement, two Evil Twins, Flashback, Alien Abduction, Dramatic Return and
// Arrested. The top card of the deck is Stolen Kiss.
pub const usual_seed = 3

// Every hand is played by the rivals' strategy, or else on whims.
pub type Style = strategy | whims

// Plays this many episodes, and calls `visit` after each deal and each move.
pub fn play_season(
  seed: Int,
  seats: Seats,
  style: Style,
  episode_count: Int,
  visit: fn(Season),
) -> Tape {
  var season = Season(seed, seats), tape = Tape { seed, seats: seats.all }, rng = random.new(seed)
  for number in 0..episode_count {
    if number > 0 { season.start_next_episode() }
    tape.episodes.push([])
    visit(season)
    while season.current.step != :over {
      move = match style {
        :strategy => strategic_move(season)
        :whims => whim(season.current, edit rng)
      }

      season.play(move)
      tape.episodes[number].push(move)
      visit(season)
    }
  }

  tape
}

// What a rival would do now. Marge plays for any person.
fn strategic_move(season: Season) -> Move {
  rival.choose_move(season.current, season.seats.rival_at(season.current.writer()) else :marge)
}

// Any move that the rules allow, so that a season goes where the rivals' strategy never would. It
// writes when it can three times in four.
pub fn whim(episode: Episode, edit rng: Rng) -> Move {
  (writer, known) = (episode.writer(), episode.board.bible.facts)
  var moves = List<Move>()
  if episode.step == :drawing {
    moves.push(:draw)
    if not episode.discarded_events.is_empty() { moves.push(:take_event) }
    if rng.choice(episode.discarded_characters) is some(who) {
      moves.push(:recast(who, rng.choice(facts_about(known, who)) else panic("nothing to cancel")))
    }
  } else if episode.step == :writing and rng.below(4) > 0 {
    moves = episode.leads_for(episode.hand(writer))
      .flat_map(lead => ideas_for(episode.board, known, episode.hand(writer), lead))
      .map(idea => Move.air(idea.pitch))
  }

  rng.choice(moves) else :discard(rng.choice(episode.hand(writer)) else panic("empty hand"))
}

// The rivals' strategy, to the end of this many episodes.
pub fn tape_through(
  episode_count: Int,
  deal: Int = usual_seed,
  seats: List<Seat> = usual_seats,
) -> Tape {
  play_season(deal, Seats(seats), :strategy, episode_count, _ => {})
}

// A whole season of whims.
pub fn tape_of_whims(deal: Int, seats: List<Seat> = usual_seats) -> Tape {
  play_season(deal, Seats(seats), :whims, episodes_for(seats.size), _ => {})
}

// The end of a whole season of the rivals' strategy.
pub fn played_out(seed: Int, writers: WriterCount = 3) -> Season {
  season_on(tape_through(episodes_for(writers), deal: seed, seats: table_for(writers).all))
}

// Every position of a season of whims. The seed also picks how many writers there are.
pub fn positions_of(seed: Int) -> List<Season> {
  writers = 2 + seed % 3
  var positions = List<Season>()
  _ = play_season(
    seed,
    table_for(writers),
    :whims,
    episodes_for(writers),
    season => positions.push(season),
  )

  positions
}

// Where a tape leaves off.
pub fn season_on(tape: Tape) -> Season {
  tape.play_back()?.season else panic("the tape was refused")
}

// Takes back moves of the last episode, to the latest time that this writer was at this step, in
// this act or an earlier one.
pub fn rewound(take tape: Tape, writer: Writer, step: Step, act: Int = acts) -> Tape {
  loop {
    episode = season_on(tape).current
    if episode.writer() == writer and episode.step == step and episode.act() <= act { return tape }
    _ = tape.episodes[tape.episodes.size - 1].pop() else panic("they never came to that step")
  }
}

// Ann draws and discards Flashback. In each of the episode's other turns, the writer takes it and
// discards it again.
pub fn tape_of_dead_air() -> Tape {
  flashback = Move.discard(:event(:flashback))
  var moves: List<Move> = [:draw, flashback]
  for _ in 0..11 { moves.extend([Move.take_event, flashback]) }
  Tape { seed: usual_seed, seats: people(["Ann", "Bob"]), episodes: [moves] }
}
