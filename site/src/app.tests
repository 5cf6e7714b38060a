import json
import test_tabs { css, open_tab }
import ./helpers {
  click_each, older_area, open_older_save, open_save, open_season, open_tape, pass_first_turn,
  save_area, saved_text, store_save,
}
import ./rules/board { solo }
import ./rules/episode { Move }
import ./rules/facts { Fact }
import ./rules/seats { marge, people, sal, you }
import ./sample_seasons { rewound, tape_through }
import ./state/tape { Tape }

with test_tabs

test "the opening credits introduce the cast" {
  tab = open_tab("/")
  expect tab.count(css(".portrait")) == 12
  expect tab.is_visible("Countess Odile") and tab.is_visible("Professional widow")
}

test "a season deals nine cards, which are still there after a reload" {
  tab = open_tab("/")
  click_each(tab, ["Start the season", "Start writing"])
  hand = tab.texts(css(".hand strong"))
  tab.reload()
  expect hand.size == 9 and tab.texts(css(".hand strong")) == hand
}

test "a card shows its facts, or its ratings and its terms" {
  tab = open_season()
  expect tab.texts(css(".hand li:nth-child(2) .tag")) == ["Wed to Vivica", "Secret"]
  expect tab.texts(css(".hand li:last-child .term")) == ["Needs Secret", "Gives In prison"]
  expect tab.texts(css(".hand .points")) == ["3★", "1★", "1★", "3★", "2★", "4★", "3★"]
}

test "a damaged save leads back to the opening credits" {
  text = each("nonsense", `{"seed":3,"episodes":[["draw","draw"]]}`)
  tab = open_save(text, area: each(save_area, older_area))
  click_each(tab, ["Start the season", "Start writing", "Start a new one"])
  expect tab.count(css(".hand li")) == 9
}

test "a save that the rules refuse is kept unless you agree to replace it" {
  var tape = tape_through(2)
  tape.episodes[1].push(:draw)
  tab = open_tape(tape)
  click_each(tab, ["Start the season", "Start writing"])
  expect saved_text(tab) == json.encode(tape)
  tab.click("Keep it")
  expect saved_text(tab) == json.encode(tape)
}

test "a save with bad seats is kept unless you agree to replace it" {
  text = each(
    json.encode(Tape { seed: 3, seats: people(["Ann", "ann"]), episodes: [[]] }),
    json.encode(Tape { seed: 3, seats: people(["Ann", " Bob"]), episodes: [[:draw]] }),
    `{"seed":3,"seats":[{"rival":"sal"},{"rival":"bev"}],"episodes":[[]]}`,
    `{"seed":3,"seats":[{"person":"Ann"},{"rival":"hal"}],"episodes":[[]]}`,
    `{"seed":3,"seats":[]}`,
  )
  tab = open_save(text)
  click_each(tab, ["Start the season", "Start writing", "Keep it"])
  expect saved_text(tab) == text
}

const save_without_seats = `{"seed":3,"episodes":[["draw",{"air":{"lead":"thorne","scenes":[{"event":"abduction","lead":"thorne"},{"event":"entrance","lead":"thorne"}]}}]]}`

test "a save from before there were seats loads as You, Marge and Sal" {
  tab = open_save(save_without_seats, area: older_area)
  expect tab.texts(css(".scoreboard strong")) == ["You", "Marge", "Sal"]
  expect tab.texts(css(".score")) == ["6 ★", "0 ★", "0 ★"]
  expect tab.texts(css(".hand strong"))
    == ["Vivica", "Stolen Kiss", "Elopement", "Evil Twin", "Evil Twin", "Flashback", "Arrested"]
  expect tab.is_visible("Pick a card to discard.")
}

test "an older save loads whole, and is kept whole as the game goes on" {
  tape = tape_through(2)
  tab = open_older_save(tape)
  click_each(tab, ["Read the recap", "Roll episode 3"])
  tab.reload()
  expect tab.is_visible("Episode 3 of 3 · Act 1 of 6")
  expect saved_text(tab) == json.encode(Tape { ..tape, episodes: tape.episodes + [List<Move>()] })
}

test "an older save never comes back once there's a newer one, even if that's damaged" {
  tab = open_older_save(tape_through(3))
  click_each(tab, ["New season", "Start writing", "Start a new one"])
  tab.reload()
  expect tab.is_visible("Episode 1 of 3 · Act 1 of 6")
  store_save(tab, "nonsense")
  tab.reload()
  expect tab.is_visible("Start the season")
}

test "a move from an older save doesn't overwrite later ones that the tab hasn't heard of" {
  tab = open_older_save(Tape { seed: 3, episodes: [[]] })
  later = json.encode(tape_through(1))
  store_save(tab, later, is_heard: false)
  tab.click("Draw from the deck")
  expect saved_text(tab) == later and tab.is_visible("Read the recap")
}

test "an older save can be played, and isn't lost, when storage is full" {
  tab = open_older_save(Tape { seed: 3, episodes: [[]] })
  tab.set_storage_full(true)
  pass_first_turn(tab)
  expect tab.texts(css(".score")) == ["0 ★", "5 ★", "7 ★"]
  tab.reload()
  expect tab.is_visible("Draw from the deck")
}

test "a save from before death ended a marriage loads, unless it relied on that marriage" {
  (canceled, is_loaded) = each(
    (Fact { who: :vivica, state: :dead }, true),
    (Fact { who: :vivica, state: :married, partner: :thorne }, false),
  )
  poisoning = solo(:vivica, [:poison])
  moves: List<Move> = [
    :draw,
    :air(poisoning),
    :discard(:event(:jailbreak)),
    :recast(:vivica, canceled),
  ]
  tape = Tape { seed: 101, episodes: [moves] }
  tab = open_tape(tape)
  expect tab.is_visible("Marge is writing…") == is_loaded
  if not is_loaded {
    click_each(tab, ["Start the season", "Start writing", "Keep it"])
  }

  expect saved_text(tab) == json.encode(tape)
}

test "a finished season's recaps are kept unless you agree to lose them" {
  tape = tape_through(3)
  tab = open_tape(tape)
  click_each(tab, ["Read the recap", "Renew for another season", "Start writing"])
  expect saved_text(tab) == json.encode(tape)
  tab.click("Keep reading")
  expect tab.is_visible("While Crystal Was Sleeping")
}

test "opening credits that haven't heard of another tab's season don't replace it" {
  tab = open_tab("/")
  theirs = json.encode(tape_through(1))
  store_save(tab, theirs, is_heard: false)
  click_each(tab, ["Start the season", "Start writing"])
  expect saved_text(tab) == theirs and tab.is_visible("Read the recap")
}

test "random clicks, keys and reloads never break the page or lose the season" {
  set_time_limit(5m)
  (episodes, writer) = each((1, sal), (2, you), (3, marge))
  tab = open_tape(rewound(tape_through(episodes), writer, :writing, act: 2))
  tab.run_random_steps(60)
  expect not tab.is_visible("Start the season")
}
