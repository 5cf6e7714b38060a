import test_tabs { css }
import ../helpers { open_season }

with test_tabs

test "a card shows its facts, or its ratings and its terms" {
  tab = open_season()
  expect tab.texts(css(".hand li:nth-child(2) .tag")) == ["Wed to Vivica", "Secret"]
  expect tab.texts(css(".hand li:last-child .term")) == ["Needs Secret", "Gives In prison"]
  expect tab.texts(css(".hand .points")) == ["3★", "1★", "1★", "3★", "2★", "4★", "3★"]
}
