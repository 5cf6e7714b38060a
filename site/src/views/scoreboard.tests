import test_tabs { css }
import ../helpers { click_each, open_season, open_tape }
import ../sample_seasons { tape_of_dead_air }

with test_tabs

test "a report names a card that's taken from the discards" {
  expect open_tape(tape_of_dead_air()).texts(css(".last-turn"))
    == ["Took Flashback. Discarded Flashback.", "Took Flashback. Discarded Flashback."]
}

test "a report names who was recast" {
  tab = open_season()
  click_each(tab, ["Recast Odile", "Odile is dead", "Recast and take"])
  expect tab.texts(css(".last-turn")) == ["Recast Odile.", "", ""]
}

test "a report of a steal says “you” for You, and any other name as it was typed" {
  (name, victim) = each(("You", "you"), ("YOU", "YOU"), ("You\u{200b}", "You\u{200b}"))
  tab = open_season(seats: [:rival(:bev), :person(name), :rival(:sal)])
  click_each(tab, ["Fast-forward", "Draw from the deck", "Extend Thorne’s storyline"])
  click_each(tab, ["Play Surprise Witness", "Air it", "Discard Wedding", "Fast-forward"])
  expect tab.texts(css(".last-turn"))[2]
    == "Drew a card. Stole Thorne from {victim}! Discarded Captain Gale."
}
