// A whole game. The cards are dealt afresh for each episode, but the facts carry over.
import random
import ./bible { Bible }
import ./cards
import ./episode { BadMove, Episode, Move }
import ./writers { Writer }

// There's an episode for each writer, so that everyone gets to go first and to go last.
pub const episode_count = 3

pub type Season {
  pub readonly seed: Int,
  pub readonly earlier: List<Episode>,
  pub readonly current: Episode,
}
  claim @current.has_every_card()
  claim @current.can_go_on() and @current.discards_hold_grudges()
  claim @current.number == @earlier.size + 1 and @current.number <= episode_count

pub fn Season.new(seed: Int) -> Season {
  Season { seed, earlier: [], current: deal_episode(seed, 1, Bible()) }
}

fn deal_episode(seed: Int, number: Int, take bible: Bible) -> Episode {
  require 1 <= number <= episode_count
  claim result.has_every_card() and result.can_go_on() and result.discards_hold_grudges()
  claim result.number == number and result.follows(bible)

  var rng = random.stream(seed, number)
  deal = cards.deal(bible.facts, edit rng)
  Episode(number, bible, deal)
}

pub fn Season.play(edit self, move: Move) {
  claim succeeds == (old @current).permits(move)
  claim @earlier == old @earlier

  @current.play(move)
}

pub proof fn Season.is_never_stuck(self) {
  claim @current.step == :over or any move: Move { @current.permits(move) }

  @current.has_a_move()
}

pub fn Season.start_next_episode(edit self) {
  claim succeeds == (old @current.step == :over and old @current.number < 3)
  claim if fails { identical(self, old self) }
  claim if succeeds {
    @earlier == old @earlier + [old @current] and @current.follows(old @current.board.bible)
  }

  if @current.step != :over or @is_over() { fail BadMove.out_of_step }
  next = deal_episode(@seed, @current.number + 1, @current.board.bible)
  @earlier.push(replace(edit @current, next))
}

pub fn Season.is_over(self) -> Bool { @current.step == :over and @current.number == episode_count }

pub fn Season.episodes(self) -> List<Episode> { @earlier + [@current] }

pub fn Season.before(self, episode: Episode) -> [Episode] { @earlier[..episode.number - 1] }

// The ratings from earlier episodes, which can't be stolen.
pub fn Season.banked(self, writer: Writer) -> Int {
  @earlier.sum(episode => episode.ratings(writer))
}

pub fn Season.total(self, writer: Writer) -> Int { @banked(writer) + @current.ratings(writer) }

pub fn Season.leaders(self) -> List<Writer> {
  Writer.all.filter(writer => Writer.all.all(other => @total(other) <= @total(writer)))
}
