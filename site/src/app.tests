import test_tabs { BrowserTab, css }
import ./helpers { click_each, older_area, open_save, open_season, open_tape }
import ./rules/seats { marge, sal, you }
import ./sample_seasons { rewound, tape_through }

with test_tabs

test "the first turn in README.md goes as it's told there" {
  tab = open_save(`{"seed":3,"episodes":[[]]}`, area: older_area)
  click_each(tab, ["Draw from the deck", "Play Thorne Sterling", "Play Dramatic Return"])
  expect tab.texts(css(".hand li:has(.new) strong")) == ["Stolen Kiss"]
  expect tab.is_visible("Continuity error! “Dramatic Return” can’t air: Thorne isn’t missing.")
  click_each(tab, ["Play Alien Abduction", "Play Dramatic Return"])
  expect tab.is_visible("Thorne: Alien Abduction, then Dramatic Return. Earns 6 ★.")
  click_each(tab, ["Air it", "Discard Flashback"])
  expect tab.texts(css(".score")) == ["6 ★", "0 ★", "0 ★"] and tab.is_visible("Fast-forward")
}

test "random clicks, keys and reloads never break the page or lose the season" {
  set_time_limit(5m)
  (episodes, writer) = each((1, sal), (2, you), (3, marge))
  tab = open_tape(rewound(tape_through(episodes), writer, :writing, act: 2))
  tab.run_random_steps(60)
  expect not tab.is_visible("Start the season")
}

// Takes whichever step the page invites, as a new player might.
fn follow_the_lights(tab: BrowserTab) {
  for label in [
    "Fast-forward", "Draw from the deck", "Read the recap", "Roll episode 2", "Roll episode 3",
    "Roll episode 4",
  ] {
    if tab.is_visible(label) { return tab.click(label) }
  }

  if tab.count(css(".audition")) > 0 { return tab.click(css(".audition:nth-child(1 of :enabled)")) }
  if tab.is_visible("Air it") and not tab.is_disabled("Air it") { return tab.click("Air it") }
  for selector in [
    ".discarding li:first-child button",
    ".storyline:nth-child(1 of :has(.inviting)) .choose",
    ".drafting li:nth-child(1 of :has(.inviting)) button",
  ] {
    if tab.count(css(selector)) > 0 { return tab.click(css(selector)) }
  }

  tab.click("Skip to discard")
}

test "a whole season can be played by following the page's hints" {
  set_time_limit(5m)
  tab = open_season()
  for _ in 0..300 {
    if tab.is_visible("Renew for another season") { break }
    follow_the_lights(tab)
  }

  expect tab.has_text(css(".award"), "the Golden Soap Dish!")
}
