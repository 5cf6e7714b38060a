import test_tabs { becomes_true, css, wait }
import ../bounds { above, is_within, window_height }
import ../helpers { click_each, open_season, open_tape, pass_first_turn }
import ../rules/seats { marge, sal, you }
import ../sample_seasons { rewound, tape_through }

with test_tabs

test "after you draw and discard, the table shows what the rivals did" {
  tab = open_season()
  pass_first_turn(tab)
  expect tab.texts(css(".last-turn")) == [
    "Drew a card. Discarded Flashback.",
    "Drew a card. Opened Faith’s storyline. Discarded Secret Baby.",
    "Drew a card. Opened Gale’s storyline. Discarded Raven LaRue.",
  ]
  expect tab.texts(css(".storyline h3")) == ["Rex", "Faith", "Gale"]
  expect tab.texts(css(".scene")) == ["Wedding", "Arrested", "Washed Ashore", "Flashback"]
  expect tab.texts(css(".storyline .tag"))
    == ["Rich", "Wed to Faith", "Wed to Rex", "In prison", "Secret"]
  expect tab.texts(css(".worth b")) == ["0 ★", "5 ★", "7 ★"]
  expect tab.texts(css(".owner")) == ["Unclaimed", "Marge", "Sal"]
  expect tab.texts(css(".score")) == ["0 ★", "5 ★", "7 ★"]
  expect tab.texts(css(".scoreboard small")) == ["9 cards", "6 cards", "6 cards"]
}

test "a lone person in any seat sees their own hand throughout, and goes by their name" {
  tab = open_season(seats: [:rival(:bev), :person("Ann"), :rival(:sal)])
  expect tab.is_visible("Bev is writing…")
  expect tab.texts(css(".hand strong"))[..3] == ["Brick", "Faith", "Stolen Kiss"]
  click_each(tab, ["Fast-forward", "Draw from the deck", "Extend Thorne’s storyline"])
  tab.click("Play Surprise Witness")
  expect tab.texts(css(".summary b")) == ["Earns 4 ★ and steals 4 ★ from Bev."]
  tab.click("Air it")
  expect tab.texts(css(".owner")) == ["Unclaimed", "Ann"]
  click_each(tab, ["Discard Wedding", "Fast-forward"])
  expect tab.has_text(css(".last-turn"), "Stole Thorne from Ann!")
}

test "the table fits a phone, and the piles come into view for a draw" {
  tab = open_season()
  tab.resize(360, 700)
  pass_first_turn(tab)
  wait(1s)
  expect not tab.overflows_horizontally(css("html"))
  expect is_within(tab.bounding_box(css(".deck")), above(tab.bounding_box(css(".desk"))))
}

test "after you air a pitch on a phone, the prompt and your hand are in view" {
  (width, height) = each((844, 390), (390, 800))
  tab = open_season()
  tab.resize(width, height)
  click_each(tab, ["Draw from the deck", "Play Thorne Sterling"])
  click_each(tab, ["Play Alien Abduction", "Play Dramatic Return", "Air it"])
  wait(1s)
  expect tab.texts(css(".prompt")) == ["Pick a card to discard."]
  for box in tab.bounding_boxes(css(".prompt, .hand li, .caption")) {
    expect is_within(box, window_height(height))
  }

  expect not tab.bounding_box(css(".caption")).overlaps(tab.bounding_box(css(".desk")))
}

test "a double click doesn't discard the card that comes under the pointer as the desk moves" {
  tab = open_season()
  tab.resize(844, 390)
  tab.click("Draw from the deck")
  label = each("Air it", "Skip to discard")
  if label == "Air it" {
    click_each(tab, ["Extend Rex’s storyline", "Play Alien Abduction"])
  }

  // Only the top of the desk is in view.
  tab.scroll_by(label, 0.0, tab.bounding_box(label).y - 330.0)
  wait(1s)
  button = tab.bounding_box(label)
  tab.double_click(label)
  wait(1s)
  expect tab.bounding_boxes(css(".hand li")).any(card => card.overlaps(button))
  expect tab.is_visible("Pick a card to discard.")
}

type Arrival = airing | skipping | reloading | turning_the_phone | ending_the_episode

test "when only the desk can move the game on, it's in view, however you got there" {
  set_time_limit(5m)
  (width, height) = each((844, 390), (568, 320), (360, 640), (1280, 500))
  arrival = each(Arrival.all)

  // This is your fourth turn, with five storylines on the table, or else Marge's last move.
  writer = if arrival == :ending_the_episode { marge } else { you }
  tab = open_tape(rewound(tape_through(1), writer, :writing, act: 4))
  if arrival == :turning_the_phone { tab.resize(height, width) } else { tab.resize(width, height) }
  match arrival {
    :ending_the_episode => expect becomes_true(1m, () => tab.is_visible("Read the recap"))
    :skipping => tab.click("Skip to discard")
    else => click_each(tab, ["Extend Gale’s storyline", "Play Dramatic Return", "Air it"])
  }

  if arrival == :reloading { tab.reload() }
  if arrival == :turning_the_phone { tab.resize(width, height) }
  wait(1s)
  is_over = arrival == :ending_the_episode
  expect tab.has_text(css(".prompt"), if is_over { "That’s a wrap!" } else { "Pick a card to" })
  for box in tab.bounding_boxes(css(".prompt, .desk button")) {
    expect is_within(box, window_height(height))
  }
}
