import test_tabs { css, open_tab }
import ./helpers { open_season, open_tape }
import ./rules/seats { marge, sal, you }
import ./sample_seasons { rewound, tape_through }

with test_tabs

test "the opening credits introduce the cast" {
  tab = open_tab("/")
  expect tab.count(css(".portrait")) == 12
  expect tab.is_visible("Countess Odile") and tab.is_visible("Professional widow")
}

test "a card shows its facts, or its ratings and its terms" {
  tab = open_season()
  expect tab.texts(css(".hand li:nth-child(2) .tag")) == ["Wed to Vivica", "Secret"]
  expect tab.texts(css(".hand li:last-child .term")) == ["Needs Secret", "Gives In prison"]
  expect tab.texts(css(".hand .points")) == ["3★", "1★", "1★", "3★", "2★", "4★", "3★"]
}

test "random clicks, keys and reloads never break the page or lose the season" {
  set_time_limit(5m)
  (episodes, writer) = each((1, sal), (2, you), (3, marge))
  tab = open_tape(rewound(tape_through(episodes), writer, :writing, act: 2))
  tab.run_random_steps(60)
  expect not tab.is_visible("Start the season")
}
