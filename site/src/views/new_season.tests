// These start a season when there is one saved already.
import json
import test_tabs { css, open_tab }
import ../helpers {
  click_each, older_area, open_save, open_tape, save_area, saved_text, store_save,
}
import ../rules/seats { people, sal, table_for, you }
import ../sample_seasons { tape_through }
import ../state/tape { Tape }
import ./seating { fill_in, seats_shown }

with test_tabs

test "a save that the rules refuse is kept unless you agree to replace it" {
  var tape = tape_through(2)
  tape.episodes[1].push(:draw)
  tab = open_tape(tape)
  click_each(tab, ["Start the season", "Start writing"])
  expect saved_text(tab) == json.encode(tape)
  tab.click("Keep it")
  expect saved_text(tab) == json.encode(tape)
}

test "a save with bad seats is kept unless you agree to replace it" {
  text = each(
    json.encode(Tape { seed: 3, seats: people(["Ann", "ann"]), episodes: [[]] }),
    json.encode(Tape { seed: 3, seats: people(["Ann", " Bob"]), episodes: [[:draw]] }),
    `{"seed":3,"seats":[{"rival":"sal"},{"rival":"bev"}],"episodes":[[]]}`,
    `{"seed":3,"seats":[{"person":"Ann"},{"rival":"hal"}],"episodes":[[]]}`,
    `{"seed":3,"seats":[]}`,
  )
  tab = open_save(text)
  click_each(tab, ["Start the season", "Start writing", "Keep it"])
  expect saved_text(tab) == text
}

test "a finished season's recaps are kept unless you agree to lose them" {
  tape = tape_through(3)
  tab = open_tape(tape)
  click_each(tab, ["Read the recap", "Renew for another season", "Start writing"])
  expect saved_text(tab) == json.encode(tape)
  tab.click("Keep reading")
  expect tab.is_visible("While Crystal Was Sleeping")
}

test "opening credits that haven't heard of another tab's season don't replace it" {
  tab = open_tab("/")
  theirs = json.encode(tape_through(1))
  store_save(tab, theirs, is_heard: false)
  click_each(tab, ["Start the season", "Start writing"])
  expect saved_text(tab) == theirs and tab.is_visible("Read the recap")
}

test "a renewal offers the saved seats, and backing out at any point keeps the save" {
  tape = tape_through(4, seats: table_for(4).all)
  tab = open_tape(tape)
  click_each(tab, ["Read the recap", "Renew for another season"])
  fill_in(tab, people(["Ann", "Bob"]))
  match each(0..3) {
    0 => tab.click("Never mind")
    1 => tab.press("escape")
    else => click_each(tab, ["Start writing", "Keep reading"])
  }

  expect saved_text(tab) == json.encode(tape) and tab.count(css("dialog")) == 0
  expect tab.is_focused("Renew for another season")
  tab.click("Renew for another season")
  expect seats_shown(tab) == ["You", "marge", "sal", "bev"]
}

test "a save with bad seats offers the usual ones" {
  tab = open_tape(Tape { seed: 3, seats: people(["Ann", "Rex"]), episodes: [[]] })
  tab.click("Start the season")
  expect seats_shown(tab) == ["You", "marge", "sal"]
}

test "a save that the rules refuse still offers its seats, and is called the saved season" {
  tab = open_tape(Tape {
    seed: 3,
    seats: [:person("Ann"), :rival(:bev)],
    episodes: [[:draw, :draw]],
  })

  tab.click("Start the season")
  expect seats_shown(tab) == ["Ann", "bev"]
  tab.click("Start writing")
  expect tab.is_visible("Replace the saved season?") and tab.is_visible("Keep it")
}

test "the question says whether the season to be replaced is finished" {
  (episodes, question) = each((1, "Cancel this season?"), (3, "Tape over this season?"))
  tab = open_tape(tape_through(episodes))
  click_each(tab, ["New season", "Start writing"])
  expect tab.is_visible(question)
}

test "a blank tape isn't a save, so nothing is asked before it's replaced" {
  tab = open_save(`{"seed":3}`, area: each(save_area, older_area))
  click_each(tab, ["Start the season", "Start writing"])
  expect tab.is_visible("Draw from the deck") and tab.count(css("dialog")) == 0
}
