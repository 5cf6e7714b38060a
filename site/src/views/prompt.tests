import test_tabs { css }
import ../helpers { click_each, open_season, open_tape }
import ../sample_seasons { tape_of_dead_air }

with test_tabs

test "the prompt says how many events a pitch still needs" {
  tab = open_season()
  click_each(tab, ["Recast Odile", "Odile is dead", "Recast and take", "Play Thorne Sterling"])
  expect tab.texts(css(".prompt")) == ["What happens to Thorne? Pick two events, in order."]
  tab.click("Play Alien Abduction")
  expect tab.texts(css(".summary")) == ["Thorne: Alien Abduction. Pick one more event."]
  click_each(tab, ["Start over", "Extend Rex’s storyline"])
  expect tab.texts(css(".prompt")) == ["What happens to Rex next? Pick one or two events."]
}

test "writing on a storyline that's unclaimed steals nothing" {
  tab = open_season()
  click_each(tab, ["Draw from the deck", "Extend Rex’s storyline", "Play Alien Abduction"])
  expect tab.texts(css(".summary")) == ["Rex: Alien Abduction. Earns 2 ★."]
}

test "when nobody goes out, the episode runs out of airtime, and no hand is left showing" {
  tab = open_tape(tape_of_dead_air())
  expect tab.texts(css(".prompt")) == ["That’s a wrap! The episode has run out of airtime."]
  expect tab.texts(css(".face-down")) == ["Every hand is face down."]
}
