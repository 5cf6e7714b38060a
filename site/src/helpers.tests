import json
import random
import test_tabs { BrowserTab, TabStorageArea, becomes_true, open_tab }
import ./rules/episode { Move }
import ./rules/season { Season, strategic_move, whim }
import ./rules/seats { Seat, Seats, usual_seats }
import ./state/tape { Tape }

// With this seed, Rex is on the table and is rich, and Odile is in the discards and is dead. You
// hold Vivica, Thorne, Elopement, two Evil Twins, Flashback, Alien Abduction, Dramatic Return and
// Arrested. The top card of the deck is Stolen Kiss.
const seed = 3

// The page saves in the first of these areas, and also reads what older versions left in the
// second. They're written out again here, so that the tests fail if the page stops finding people's
// saves.
pub const save_area = TabStorageArea.unsent
pub const older_area = TabStorageArea.local
const save_key = "season"

pub fn saved_text(tab: BrowserTab) -> Text? { tab.stored(save_area, save_key) }

pub fn saved_tape(tab: BrowserTab) -> Tape { json.decode<Tape>(saved_text(tab) else "") }

// The page takes this for another tab's save.
pub fn store_save(tab: BrowserTab, text: Str, is_heard: Bool = true) {
  tab.store(save_area, save_key, text, is_heard: is_heard)
}

pub fn store_tape(tab: BrowserTab, tape: Tape) { store_save(tab, json.encode(tape)) }

pub fn open_save(text: Str, area: TabStorageArea = save_area) -> BrowserTab {
  tab = open_tab("/")
  tab.store(area, save_key, text)
  tab.reload()
  tab
}

pub fn open_tape(tape: Tape) -> BrowserTab { open_save(json.encode(tape)) }

pub fn open_older_save(tape: Tape) -> BrowserTab { open_save(json.encode(tape), area: older_area) }

pub fn open_season(seats: List<Seat> = usual_seats) -> BrowserTab {
  open_tape(Tape { seed, seats, episodes: [[]] })
}

// Marge then marries Faith to Rex and jails her, and Sal leaves Gale with a secret.
pub fn pass_first_turn(tab: BrowserTab) {
  tab.click("Draw from the deck")
  tab.click("Skip to discard")
  tab.click("Discard Flashback")
  expect becomes_true(1m, () => tab.is_visible("Draw from the deck"))
}

pub fn click_each(tab: BrowserTab, labels: [Str]) {
  for label in labels { tab.click(label) }
}

// The rivals' strategy plays every hand, to the end of this many episodes.
pub fn tape_through(episode_count: Int, deal: Int = seed, seats: List<Seat> = usual_seats) -> Tape {
  var season = Season(deal, Seats(seats)), tape = Tape { seed: deal, seats }
  for number in 0..episode_count {
    if number > 0 { season.start_next_episode() }
    var moves = List<Move>()
    while season.current.step != :over {
      move = strategic_move(season)
      season.play(move)
      moves.push(move)
    }

    tape.episodes.push(moves)
  }

  tape
}

// A whole season of random moves.
pub fn tape_of_whims(deal: Int, seats: List<Seat> = usual_seats) -> Tape {
  var season = Season(deal, Seats(seats))
  var rng = random.new(deal)
  var tape = Tape { seed: deal, seats, episodes: [[]] }
  while not season.is_over() {
    if season.current.step == :over {
      season.start_next_episode()
      tape.episodes.push([])
    }

    move = whim(season.current, edit rng)
    season.play(move)
    tape.episodes[tape.episodes.size - 1].push(move)
  }

  tape
}
