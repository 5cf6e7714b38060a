// These pass one device between people.
import test_tabs { BrowserTab, css, open_tab, wait }
import ../helpers { click_each, open_season }
import ../rules/seats { Seat, people }

with test_tabs

const three_friends = people(["Ann", "Bob", "Cy"])
const two_and_marge: List<Seat> = [:person("Ann"), :rival(:marge), :person("Bob")]

fn shows_no_hand(tab: BrowserTab) -> Bool {
  tab.count(css(".hand, .desk .playing-card, .inviting, .choose, .refusal, .summary, dialog")) == 0
}

fn is_passing_to(tab: BrowserTab, name: Str) -> Bool {
  tab.texts(css(".prompt")) == ["Pass to {name}"]
    and tab.texts(css("main button:enabled")) == ["I'm {name}"]
    and shows_no_hand(tab)
}

fn play_anns_turn(tab: BrowserTab) {
  click_each(tab, ["I'm Ann", "Draw from the deck", "Play Thorne Sterling"])
  click_each(tab, ["Play Alien Abduction", "Play Dramatic Return", "Air it"])
  tab.double_click("Discard Flashback")
}

const bobs_hand: List<Text> = [
  "Brick", "Faith", "Stolen Kiss", "Wedding", "Inheritance", "Hostile Takeover", "Secret Baby",
  "Miracle Recovery", "Arrested",
]

test "each person sees their own hand once they have the device, and steals by name" {
  tab = open_season(seats: three_friends)
  expect is_passing_to(tab, "Ann") and tab.texts(css(".storyline h3")) == ["Rex"]
  expect tab.is_disabled("Take the top card of the deck") and tab.is_disabled("Recast Odile")

  play_anns_turn(tab)
  expect is_passing_to(tab, "Bob") and tab.texts(css(".score")) == ["6 ★", "0 ★", "0 ★"]
  tab.click("I'm Bob")
  expect tab.texts(css(".hand strong")) == bobs_hand
  tab.click("Draw from the deck")
  expect tab.texts(css(".hand li:has(.new) strong")) == ["Surprise Witness"]
  click_each(tab, ["Extend Thorne’s storyline", "Play Inheritance"])
  expect tab.texts(css(".summary b")) == ["Earns 1 ★ and steals 6 ★ from Ann."]
  tab.click("Air it")
  expect tab.texts(css(".last-turn"))[1] == "Drew a card. Stole Thorne from Ann!"
  expect tab.texts(css(".score")) == ["0 ★", "7 ★", "0 ★"]
}

test "a reload or a new tab hides the hand and the draft, and the turn then resumes" {
  first = open_season(seats: three_friends)
  play_anns_turn(first)
  click_each(first, ["I'm Bob", "Draw from the deck", "Play Sister Faith", "Play Miracle Recovery"])
  expect not shows_no_hand(first) and first.screen().contains("Surprise Witness")

  tab = if each(true, false) { first } else { open_tab("/") }
  if tab == first { tab.reload() }
  expect is_passing_to(tab, "Bob") and tab.is_visible("Bob holds 10 cards.")
  expect tab.texts(css(".scoreboard small")) == ["6 cards", "10 cards", "9 cards"]
  for title in bobs_hand + ["Surprise Witness"] { expect not tab.screen().contains(title) }

  tab.click("I'm Bob")
  expect tab.texts(css(".hand strong")) == bobs_hand + ["Surprise Witness"]
  expect tab.is_visible("Skip to discard") and tab.is_visible("Extend Thorne’s storyline")
  expect not tab.is_visible("Draw from the deck")
    and tab.is_disabled("Take the top card of the deck")
}

test "no hand shows while a rival plays, and the game then waits for the next person" {
  tab = open_season(seats: two_and_marge)
  play_anns_turn(tab)
  expect tab.is_visible("Marge is writing…") and shows_no_hand(tab)
  is_watched = each(true, false)
  always(
    () => shows_no_hand(tab),
    () => {
      if not is_watched { tab.double_click("Fast-forward") }
      wait(1m)
    },
  )

  expect is_passing_to(tab, "Bob")
  tab.click("I'm Bob")
  expect tab.texts(css(".hand strong")) == [
    "Dante", "Gale", "Jilted", "Divorce", "The Slap", "Flashback", "Miracle Recovery", "Vanishes",
    "Washed Ashore",
  ]
}

test "a turn that ends in another tab hides its hand and its refusal in this one" {
  tab = open_season(seats: three_friends)
  click_each(tab, ["I'm Ann", "Draw from the deck", "Play Thorne Sterling", "Play Flashback"])
  expect tab.count(css(".refusal")) == 1
  other = open_tab("/")
  click_each(other, ["I'm Ann", "Skip to discard", "Discard Flashback", "I'm Bob"])
  expect is_passing_to(tab, "Bob") and other.texts(css(".hand strong")) == bobs_hand
}

test "two people who only draw and discard share the award, and are asked before every turn" {
  set_time_limit(2m)
  tab = open_season(seats: people(["Ann", "Bob"]))
  for episode in 1..=4 {
    if episode > 1 { tab.click("Roll episode {episode}") }
    expect tab.is_visible("Episode {episode} of 4 · Act 1 of 6")
    expect tab.texts(css(".deck small")) == ["57 cards"]

    // Whoever closes one episode opens the next.
    for turn in 0..12 {
      name = ["Ann", "Bob"][(episode - 1 + turn) % 2]
      expect is_passing_to(tab, name)
      click_each(tab, ["I'm {name}", "Draw from the deck", "Skip to discard"])
      tab.click(css(".hand li:last-child button"))
    }

    expect tab.has_text(css(".prompt"), "That’s a wrap!") and shows_no_hand(tab)
    tab.click("Read the recap")
    expect tab.texts(css(".digest h2")) == ["Dead Air"]
    expect tab.texts(css(".digest footer .kicker"))
      == [if episode == 4 { "Find out next season." } else { "Tune in tomorrow." }]
  }

  expect tab.is_visible("Ann and Bob share the Golden Soap Dish!")
}
