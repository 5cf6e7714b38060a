import test_tabs { css, open_tab }
import ../helpers { click_each, open_season }

with test_tabs

test "the rules and the events can be read before a season" {
  tab = open_tab("/")
  tab.click("How to play")
  expect tab.is_visible("Recasting")
  expect tab.has_text(css("dd"), "A death ends the lead’s marriage and romance")
  expect tab.has_text(css("dd"), "Three writers play three episodes, and two or four play four")
  expect tab.has_text(css("dd"), "whose form of title is new to the season")
  expect tab.has_text(css("dd"), "“Who's who” lists everyone’s facts and history")
  tab.click("The writers")
  expect tab.texts(css("dt")) == ["Seats", "Rivals", "Names", "Passing", "Secrets", "Saving"]
  tab.click("The events")
  expect tab.texts(css("td")).join("|").contains("Stolen Kiss||Grudge|In love|1|4|Wedding")
}

test "reading the rules doesn't lose a draft" {
  tab = open_season()
  click_each(tab, ["Draw from the deck", "Extend Rex’s storyline", "Play Alien Abduction"])
  click_each(tab, ["How to play", "Got it", "Air it"])
  expect tab.texts(css(".scene")) == ["Alien Abduction"]
}
