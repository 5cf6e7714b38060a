// A whole game. The cards are dealt afresh for each episode, but the facts carry over.
import random
import ./bible { Bible }
import ./cards
import ./episode { BadMove, Episode, Move }
import ./seats { Seats, Writer, WriterCount }

// Everyone gets to go first equally often.
pub table episodes_for(writers: WriterCount) -> Int {
  3    => 3
  else => 4
}

pub type Season {
  pub readonly seed: Int,
  pub readonly seats: Seats,
  pub readonly earlier: List<Episode>,
  pub readonly current: Episode,
}
  claim @current.has_every_card()
  claim @current.can_go_on() and @current.discards_hold_grudges()
  claim @current.number == @earlier.size + 1 and @current.number <= episodes_for(@seats.count())
  claim @current.writer_count() == @seats.count()

pub fn Season.new(seed: Int, seats: Seats) -> Season {
  claim result.seats == seats and result.current.number == 1 and result.current.turns_taken == 0

  Season { seed, seats, earlier: [], current: deal_episode(seed, seats.count(), 1, Bible()) }
}

// A deal depends on how many writers there are, and not on who they are.
fn deal_episode(seed: Int, writers: WriterCount, number: Int, take bible: Bible) -> Episode {
  require 1 <= number <= episodes_for(writers)
  claim result.has_every_card() and result.can_go_on() and result.discards_hold_grudges()
  claim result.number == number and result.writer_count() == writers and result.follows(bible)

  var rng = random.stream(seed, number)
  deal = cards.deal(bible.facts, writers, edit rng)
  Episode(number, bible, deal)
}

pub fn Season.play(edit self, move: Move) {
  claim succeeds == (old @current).permits(move)
  claim @earlier == old @earlier and @seats == old @seats

  @current.play(move)
}

pub proof fn Season.is_never_stuck(self) {
  claim @current.step == :over or any move: Move { @current.permits(move) }

  @current.has_a_move()
}

// The first seat opens episode 1, and so on round the table.
spec fn opener_of(number: Int, writers: Int) -> Int { (number - 1) % writers }

pub proof fn Season.is_opened_fairly(self, writer: Writer) {
  require writer < @seats.count()

  claim if @current.turns_taken == 0 {
    @current.writer() == opener_of(@current.number, @seats.count())
  }

  // Everyone opens the same share of the episodes.
  claim range_list(1, @episode_count() + 1)
        .count(number => opener_of(number, @seats.count()) == writer)
      * @seats.count()
    == @episode_count()
}

pub fn Season.start_next_episode(edit self) {
  spec last = if old @seats.all.size == 3 { 3 } else { 4 }
  claim succeeds == (old @current.step == :over and old @current.number < last)
  claim @seats == old @seats
  claim if fails { identical(self, old self) }
  claim if succeeds {
    @earlier == old @earlier + [old @current] and @current.follows(old @current.board.bible)
  }

  if @current.step != :over or @is_over() { fail BadMove.out_of_step }
  next = deal_episode(@seed, @seats.count(), @current.number + 1, @current.board.bible)
  @earlier.push(replace(edit @current, next))
}

pub fn Season.episode_count(self) -> Int { episodes_for(@seats.count()) }

pub fn Season.is_over(self) -> Bool {
  @current.step == :over and @current.number == @episode_count()
}

pub fn Season.episodes(self) -> List<Episode> { @earlier + [@current] }

pub fn Season.before(self, episode: Episode) -> [Episode] { @earlier[..episode.number - 1] }

// The ratings from earlier episodes, which can't be stolen.
pub fn Season.banked(self, writer: Writer) -> Int {
  @earlier.sum(episode => episode.ratings(writer))
}

pub fn Season.total(self, writer: Writer) -> Int { @banked(writer) + @current.ratings(writer) }

pub fn Season.leaders(self) -> List<Writer> {
  writers = @seats.writers()
  writers.filter(writer => writers.all(other => @total(other) <= @total(writer)))
}
