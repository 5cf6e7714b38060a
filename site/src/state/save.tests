// These save a season and load it again. views/new_season.tests has the tests of replacing one, and
// test/killed_browser.mjs those of a crash.
import json
import test_tabs { css, open_tab, wait }
import ../helpers {
  click_each, older_area, open_older_save, open_save, open_season, open_tape, pass_first_turn,
  save_area, saved_text, store_save,
}
import ../rules/board { solo }
import ../rules/episode { Move }
import ../rules/facts { Fact }
import ../rules/seats { people }
import ../sample_seasons { tape_through }
import ../views/seating { seats_shown }
import ./tape { Tape }

with test_tabs

test "a season deals nine cards, which are still there after a reload" {
  tab = open_tab("/")
  click_each(tab, ["Start the season", "Start writing"])
  hand = tab.texts(css(".hand strong"))
  tab.reload()
  expect hand.size == 9 and tab.texts(css(".hand strong")) == hand
}

test "a damaged save leads back to the opening credits" {
  text = each("nonsense", `{"seed":3,"episodes":[["draw","draw"]]}`)
  tab = open_save(text, area: each(save_area, older_area))
  click_each(tab, ["Start the season", "Start writing", "Start a new one"])
  expect tab.count(css(".hand li")) == 9
}

test "with two tabs open, each rival still moves just once" {
  tab = open_season()
  other = open_tab("/")
  pass_first_turn(tab)
  wait(1m)
  expect tab.texts(css(".score")) == ["0 ★", "5 ★", "7 ★"]
  expect other.texts(css(".score")) == ["0 ★", "5 ★", "7 ★"]
  expect other.texts(css(".deck small")) == ["45 cards"]
}

test "the game goes on when the browser can't save it" {
  tab = open_season()
  tab.set_storage_full(true)
  pass_first_turn(tab)
  expect tab.texts(css(".score")) == ["0 ★", "5 ★", "7 ★"]
}

const save_without_seats = `{"seed":3,"episodes":[["draw",{"air":{"lead":"thorne","scenes":[{"event":"abduction","lead":"thorne"},{"event":"entrance","lead":"thorne"}]}}]]}`

test "a save from before there were seats loads as You, Marge and Sal" {
  tab = open_save(save_without_seats, area: older_area)
  expect tab.texts(css(".scoreboard strong")) == ["You", "Marge", "Sal"]
  expect tab.texts(css(".score")) == ["6 ★", "0 ★", "0 ★"]
  expect tab.texts(css(".hand strong"))
    == ["Vivica", "Stolen Kiss", "Elopement", "Evil Twin", "Evil Twin", "Flashback", "Arrested"]
  expect tab.is_visible("Pick a card to discard.")
}

test "an older save loads whole, and is kept whole as the game goes on" {
  tape = tape_through(2)
  tab = open_older_save(tape)
  click_each(tab, ["Read the recap", "Roll episode 3"])
  tab.reload()
  expect tab.is_visible("Episode 3 of 3 · Act 1 of 6")
  expect saved_text(tab) == json.encode(Tape { ..tape, episodes: tape.episodes + [List<Move>()] })
}

test "an older save never comes back once there's a newer one, even if that's damaged" {
  tab = open_older_save(tape_through(3))
  click_each(tab, ["New season", "Start writing", "Start a new one"])
  tab.reload()
  expect tab.is_visible("Episode 1 of 3 · Act 1 of 6")
  store_save(tab, "nonsense")
  tab.reload()
  expect tab.is_visible("Start the season")
}

test "a move from an older save doesn't overwrite later ones that the tab hasn't heard of" {
  tab = open_older_save(Tape { seed: 3, episodes: [[]] })
  later = json.encode(tape_through(1))
  store_save(tab, later, is_heard: false)
  tab.click("Draw from the deck")
  expect saved_text(tab) == later and tab.is_visible("Read the recap")
}

test "an older save can be played, and isn't lost, when storage is full" {
  tab = open_older_save(Tape { seed: 3, episodes: [[]] })
  tab.set_storage_full(true)
  pass_first_turn(tab)
  expect tab.texts(css(".score")) == ["0 ★", "5 ★", "7 ★"]
  tab.reload()
  expect tab.is_visible("Draw from the deck")
}

test "a save from before death ended a marriage loads, unless it relied on that marriage" {
  (canceled, is_loaded) = each(
    (Fact { who: :vivica, state: :dead }, true),
    (Fact { who: :vivica, state: :married, partner: :thorne }, false),
  )
  poisoning = solo(:vivica, [:poison])
  moves: List<Move> = [
    :draw,
    :air(poisoning),
    :discard(:event(:jailbreak)),
    :recast(:vivica, canceled),
  ]
  tape = Tape { seed: 101, episodes: [moves] }
  tab = open_tape(tape)
  expect tab.is_visible("Marge is writing…") == is_loaded
  if not is_loaded {
    click_each(tab, ["Start the season", "Start writing", "Keep it"])
  }

  expect saved_text(tab) == json.encode(tape)
}

test "a season that was saved with a name that's now refused plays on, but can't be renewed with it" {
  name: Text = each(
    "\u{200b}",
    "Ann\u{200b}",
    "R\u{200b}ex",
    "You\u{200b}",
    "\u{202e}Bob",
    "Z" + "\u{301}".repeat(80),
  )
  tab = open_older_save(Tape { seed: 3, seats: people(["Ann", name]), episodes: [[:draw]] })
  click_each(tab, ["I'm Ann", "Skip to discard", "Discard Flashback"])
  tab.reload()
  expect tab.texts(css(".scoreboard [data-writer='1'] strong")) == [name]
  expect tab.texts(css(".prompt")) == ["Pass to {name}"]

  click_each(tab, ["New season", "Start writing"])
  expect seats_shown(tab) == ["Ann", name] and tab.count(css(".seating [role=alert]")) == 1
}
