import test_tabs { BrowserTab, css, wait }
import ../helpers { click_each, open_season }

with test_tabs

fn after_airing_two_scenes() -> BrowserTab {
  tab = open_season()
  click_each(tab, ["Draw from the deck", "Extend Rex’s storyline"])
  click_each(tab, ["Play Alien Abduction", "Play Dramatic Return", "Air it"])
  tab
}

fn headline_on(tab: BrowserTab) -> Text { tab.texts(css(".caption b")).join("") }

test "scenes play in order, each with the lead as that scene left them" {
  tab = after_airing_two_scenes()
  expect tab.texts(css(".caption"))
    == ["Alien Abduction! Rex is taken up by a flying saucer. The town agrees not to dwell on it."]
  expect tab.count(css(".screen .faded")) == 1
  wait(4s)
  expect headline_on(tab) == "Dramatic Return!" and tab.count(css(".screen .faded")) == 0
}

test "the rivals wait for the television, unless you fast-forward" {
  tab = after_airing_two_scenes()
  tab.click("Discard Flashback")
  wait(6s)
  expect tab.texts(css(".scoreboard small")) == ["7 cards", "9 cards", "9 cards"]
  tab.click("Fast-forward")
  expect tab.is_visible("Draw from the deck") and tab.is_visible("Episode 1 of 3 · Act 2 of 6")
}

test "a reload shows the latest scene, and the rivals carry on" {
  tab = after_airing_two_scenes()
  tab.click("Discard Flashback")
  tab.reload()
  expect headline_on(tab) == "Dramatic Return!"
  wait(1m)
  expect tab.is_visible("Draw from the deck")
}

test "a new season asks first, and then starts from the titles" {
  tab = after_airing_two_scenes()
  click_each(tab, ["New season", "Start writing", "Keep playing"])
  expect tab.count(css(".scene")) == 2
  click_each(tab, ["New season", "Start writing", "Start a new one"])
  expect tab.count(css(".scene")) == 0 and headline_on(tab) == "Episode 1."
}

test "a double click on Fast-forward doesn't spend your draw" {
  tab = after_airing_two_scenes()
  tab.click("Discard Flashback")
  tab.double_click("Fast-forward")
  expect tab.is_visible("Draw from the deck")
}
