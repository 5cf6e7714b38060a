import test_tabs { BrowserTab, css, open_tab }
import ../helpers { click_each, open_season, open_tape, pass_first_turn }
import ../rules/board { solo }
import ../rules/episode { Move }
import ../state/tape { Tape }

with test_tabs

fn after_drawing() -> BrowserTab {
  tab = open_season()
  tab.click("Draw from the deck")
  tab
}

fn in_second_turn() -> BrowserTab {
  tab = open_season()
  pass_first_turn(tab)
  tab.click("Draw from the deck")
  tab
}

test "the drawn card is marked" {
  expect after_drawing().texts(css(".hand li:has(.new) strong")) == ["Stolen Kiss"]
}

test "a character and two events are laid down as a storyline" {
  tab = after_drawing()
  click_each(tab, ["Play Thorne Sterling", "Play Alien Abduction"])
  expect tab.is_disabled("Air it")
  expect tab.texts(css(".hand .inviting strong")) == ["Dramatic Return"]
  expect tab.texts(css(".outcome .tag")) == ["Wed to Vivica", "Secret", "Missing"]
  tab.click("Play Dramatic Return")
  expect tab.texts(css(".summary")) == ["Thorne: Alien Abduction, then Dramatic Return. Earns 6 ★."]
  tab.click("Air it")
  expect tab.texts(css(".scene")) == ["Alien Abduction", "Dramatic Return"]
  expect tab.texts(css(".score")) == ["6 ★", "0 ★", "0 ★"]
  expect tab.count(css(".hand li")) == 7 and tab.is_visible("Pick a card to discard.")
}

test "a refusal names the conflicting fact, and leaves the draft as it was" {
  tab = after_drawing()
  click_each(tab, ["Play Thorne Sterling", "Play Dramatic Return"])
  expect tab.texts(css(".refusal"))
    == ["Continuity error! “Dramatic Return” can’t air: Thorne isn’t missing."]
  click_each(tab, ["Play Arrested", "Play Stolen Kiss"])
  expect tab.texts(css(".refusal"))
    == ["Continuity error! “Stolen Kiss” can’t air: Thorne is in prison."]
  expect tab.texts(css(".hand [aria-pressed=true] strong")) == ["Thorne", "Arrested"]
}

test "extending a rival's storyline steals what the desk said it would" {
  tab = in_second_turn()
  expect tab.texts(css(".storyline:has(.inviting) h3")) == ["Rex", "Gale"]
  click_each(tab, ["Extend Gale’s storyline", "Play Arrested"])
  expect tab.texts(css(".summary b")) == ["Earns 3 ★ and steals 7 ★ from Sal."]
  tab.click("Air it")
  expect tab.texts(css(".score")) == ["10 ★", "5 ★", "0 ★"]
  expect tab.is_visible("Drew a card. Stole Gale from Sal!")
}

test "a co-star is picked from the table, and one who can't come says why" {
  tab = in_second_turn()
  click_each(tab, ["Extend Gale’s storyline", "Play Stolen Kiss", "Never mind"])
  expect tab.is_disabled("Air it")
  tab.click("Play Stolen Kiss")
  expect tab.texts(css(".audition:disabled small")) == ["Faith is in prison."]
  tab.click(css(".audition:enabled"))
  expect tab.texts(css(".summary"))
    == ["Gale: Stolen Kiss with Rex. Earns 1 ★ and steals 7 ★ from Sal."]
  tab.click("Play Elopement")
  expect tab.has_text(css(".refusal"), "Rex is married to Faith already")
}

test "taking back the first event takes back the one that depended on it" {
  tab = after_drawing()
  click_each(tab, [
    "Extend Rex’s storyline",
    "Play Alien Abduction",
    "Play Dramatic Return",
    "Play Arrested",
  ])
  expect tab.is_visible("There’s only airtime for two events in a turn.")
  tab.click("Play Alien Abduction")
  expect tab.count(css(".hand [aria-pressed=true]")) == 0 and tab.is_disabled("Air it")
}

test "an event that's clicked before a lead says who it would suit" {
  tab = after_drawing()
  tab.click("Play Stolen Kiss")
  expect tab.is_visible("Pick a lead first. Stolen Kiss would suit Vivica or Thorne.")
  tab.click("Play Flashback")
  expect tab.is_visible("Pick a lead first. Nobody is ready for Flashback yet.")
}

test "skipping to the discard can be undone, but airing can't" {
  tab = after_drawing()
  click_each(tab, [
    "Skip to discard",
    "Back to writing",
    "Extend Rex’s storyline",
    "Play Alien Abduction",
    "Air it",
  ])
  expect not tab.is_visible("Back to writing") and not tab.is_visible("Extend Rex’s storyline")
}

test "a draft lapses when another tab makes the move" {
  tab = after_drawing()
  click_each(tab, ["Extend Rex’s storyline", "Play Alien Abduction"])
  click_each(open_tab("/"), ["Skip to discard", "Discard Alien Abduction"])
  expect not tab.is_visible("Air it") and tab.count(css(".hand [aria-pressed=true]")) == 0
}

test "extending your own storyline steals nothing" {
  abduction = solo(:rex, [:abduction])
  yours: List<Move> = [:draw, :air(abduction), :discard(:event(:flashback))]
  theirs: List<Move> = [:draw, :discard(:event(:secret_baby)), :draw, :discard(:character(:raven))]
  tab = open_tape(Tape { seed: 3, episodes: [yours + theirs] })
  expect tab.texts(css(".scoreboard [aria-current=true] strong")) == ["You"]
  click_each(tab, ["Draw from the deck", "Extend Rex’s storyline", "Play Dramatic Return"])
  expect tab.texts(css(".summary b")) == ["Earns 4 ★."]
  expect tab.texts(css(".steps [aria-current=true]")) == ["Write"]
  tab.click("Air it")
  expect tab.is_visible("Drew a card. Extended Rex’s storyline.")
}
