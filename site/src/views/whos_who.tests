import test_tabs { BrowserTab, becomes_true, css, open_tab, role, wait }
import ../bounds { edges_of, is_within, window_of }
import ../helpers { click_each, open_season, open_tape, saved_text, store_tape }
import ../rules/cast { Character }
import ../rules/facts { Fact, facts_about }
import ../rules/seats { people, sal, usual_seats }
import ../sample_seasons { rewound, season_on, tape_of_whims, tape_through }
import ../state/tape { Tape }
import ../story/biography { biography }
import ../story/scripts { events_told_by }

with test_tabs

const in_hand = "In your hand"
const on_table = "On the table"
const discarded = "In the discards"
const unseen = "In the deck or a hidden hand"

fn entry(who: Character, part: Str) -> Text { css(".member[data-who={who.name}] {part}") }

fn facts_of(tab: BrowserTab, who: Character) -> List<Text> { tab.texts(entry(who, ".tag")) }

// Unfolds a history, and reads it.
fn history_of(tab: BrowserTab, who: Character) -> List<Text> {
  if tab.count(entry(who, "details:not([open])")) > 0 { tab.click("{who.called}’s history") }
  tab.texts(entry(who, "li"))
}

// The list begins with these characters in these places, and has everyone else out of sight.
fn expect_places(tab: BrowserTab, first: [(Character, Str)]) {
  rest = Character.all.filter(who => not first.any(pair => pair.0 == who))
  expect tab.texts(css(".member h3"))
    == (first.map(pair => pair.0) + rest).map(who => "{who.full_name}")
  expect tab.texts(css(".member .place"))
    == first.map(pair => "{pair.1}") + rest.map(_ => "{unseen}")
}

test "before any move, the list has your hand, the table, the discards and then the rest" {
  tab = open_tape(Tape { seed: 101, episodes: [[]] })
  tab.click("Who's who")
  expect tab.texts(css(".member h3")) == [
    "Sister Faith", "Rex Derrick", "Vivica Sterling", "Raven LaRue", "Thorne Sterling",
    "Dr. Brick Mercy", "Crystal Chablis", "Dante Nocturne", "Lacey Storm", "Captain Gale",
    "Countess Odile", "Chase Hunter",
  ]
  expect_places(tab, [(:faith, in_hand), (:rex, in_hand), (:vivica, on_table), (:raven, discarded)])
  expect tab.texts(entry(:lacey, ":is(h3, .role, .tag, .uneventful)"))
    == ["Lacey Storm", "Weather anchor", "Amnesia", "Nothing has happened to Lacey yet."]
  expect facts_of(tab, :raven) == ["Coma", "Grudge"]
  expect history_of(tab, :raven) == ["Raven is written out, and somehow hears about it."]
}

test "a wrapped storyline's lead is in the discards, and a death is in the widower's history" {
  tab = open_tape(Tape { seed: 101, episodes: [[]] })
  click_each(tab, ["Draw from the deck", "Extend Vivica’s storyline", "Play Poisoned", "Air it"])
  tab.click("Who's who")
  expect tab.texts(css(".wrapped h3")) == ["Vivica"]
  expect_places(tab, [
    (:faith, in_hand),
    (:rex, in_hand),
    (:vivica, discarded),
    (:raven, discarded),
  ])
  expect facts_of(tab, :vivica) == ["Dead", "Grudge"] and facts_of(tab, :thorne) == ["Secret"]

  poisoning = "Vivica says “Tomorrow I change my will,” sips the soup, and dies. Thorne is widowed, and will look devastating in black."
  expect history_of(tab, :vivica)
    == [poisoning, "Vivica leaves the cast, and does not rest in peace."]
  expect history_of(tab, :thorne) == [poisoning]
}

test "someone who's recast has their card's new face, and all of their history" {
  tab = open_season()
  old_hair = tab.attribute(css(".outcast .hair"), "d")
  click_each(tab, ["Recast Odile", "Odile is dead", "Recast and take", "Who's who"])
  expect_places(tab, [(:vivica, in_hand), (:thorne, in_hand), (:odile, in_hand), (:rex, on_table)])
  hair = tab.attribute(entry(:odile, ".hair"), "d")
  expect hair == tab.attribute(css(".hand li:has(.new) .hair"), "d") and hair != old_hair
  expect facts_of(tab, :odile) == ["Grudge"]
  expect history_of(tab, :odile) == [
    "Odile is written out and, though dead, is furious.",
    "Odile returns with an entirely different face. It is never again mentioned that Odile is dead.",
  ]
}

// Ann discards Vivica, and Bob recasts her.
fn after_recasting_vivica(canceled: Str) -> BrowserTab {
  tab = open_season(seats: people(["Ann", "Bob"]))
  click_each(tab, ["I'm Ann", "Draw from the deck", "Skip to discard", "Discard Vivica Sterling"])
  click_each(tab, ["I'm Bob", "Recast Vivica", canceled, "Recast and take", "Who's who"])
  tab
}

test "a recast that ends a marriage is in both histories, and the spouse keeps their face" {
  credits = open_tab("/")
  first_hair = credits.attribute(css("li:nth-child(2) .hair"), "d")
  credits.close()

  tab = after_recasting_vivica("Vivica is married to Thorne")
  recast = "Vivica returns with an entirely different face. It is never again mentioned that Vivica is married to Thorne."
  expect history_of(tab, :vivica) == ["Vivica is written out, and takes it personally.", recast]
  expect history_of(tab, :thorne) == [recast] and facts_of(tab, :thorne) == ["Secret"]
  expect tab.attribute(entry(:thorne, ".hair"), "d") == first_hair

  click_each(tab, ["Close", "Skip to discard", "Discard Sister Faith", "I'm Ann"])
  click_each(tab, ["Draw from the deck", "Skip to discard", "Discard Thorne Sterling"])
  click_each(tab, ["I'm Bob", "Recast Thorne"])
  [first, second] = tab.texts(css(".biography li")) else panic("Thorne's history has two lines")
  expect first == recast and second.starts_with("Thorne")
}

test "a recast that leaves a marriage alone isn't in the spouse's history" {
  tab = after_recasting_vivica("Vivica is rich")
  expect tab.texts(entry(:thorne, ":is(.tag, .uneventful)"))
    == ["Wed to Vivica", "Secret", "Nothing has happened to Thorne yet."]
}

test "a recast that ends a romance is in the lover's history, and is in the recap once" {
  tab = open_tape(Tape { seed: 101, seats: people(["Ann", "Bob", "Cy"]), episodes: [[]] })
  click_each(tab, ["I'm Ann", "Draw from the deck", "Skip to discard", "Discard Sister Faith"])
  click_each(tab, ["I'm Bob", "Draw from the deck", "Skip to discard", "Discard Dante Nocturne"])
  click_each(tab, ["I'm Cy", "Recast Dante", "Dante is in love with Crystal", "Recast and take"])
  tab.click("Who's who")
  recast = "Dante returns with an entirely different face. It is never again mentioned that Dante is in love with Crystal."
  expect facts_of(tab, :crystal).is_empty() and history_of(tab, :crystal) == [recast]

  tab.click("Close")
  for turn in 2..18 {
    if turn > 2 {
      click_each(tab, ["I'm {["Ann", "Bob", "Cy"][turn % 3]}", "Draw from the deck"])
    }

    click_each(tab, ["Skip to discard", css(".discarding li:last-child button")])
  }

  tab.click("Read the recap")
  expect tab.texts(css(".backstage")).filter(line => line.contains("Crystal")) == [recast]
}

test "a half-written pitch isn't in the list, and looking changes neither it nor the save" {
  tab = open_season()
  click_each(tab, ["Draw from the deck", "Play Thorne Sterling", "Play Alien Abduction"])
  saved = saved_text(tab)
  tab.click("Who's who")
  expect tab.texts(entry(:thorne, ":is(.place, .tag, .uneventful)"))
    == [in_hand, "Wed to Vivica", "Secret", "Nothing has happened to Thorne yet."]
  expect history_of(tab, :odile).size == 1 and tab.is_visible(role(:dialog, "Who's who"))

  if each(true, false) { tab.press("escape") } else { tab.click("Close") }
  expect tab.count(css("dialog")) == 0 and saved_text(tab) == saved
  expect tab.texts(css(".hand [aria-pressed=true] strong")) == ["Thorne", "Alien Abduction"]
  click_each(tab, ["Play Dramatic Return", "Air it"])
  expect tab.texts(css(".score")) == ["6 ★", "0 ★", "0 ★"]
}

test "the rivals play on behind the list, which keeps up with them" {
  tab = open_season()
  click_each(tab, ["Draw from the deck", "Skip to discard", "Discard Flashback", "Who's who"])
  expect tab.texts(css(".prompt")) == ["Marge is writing…"] and facts_of(tab, :rex) == ["Rich"]
  expect becomes_true(1m, () => tab.has_text(css(".prompt"), "Your turn."))
  expect_places(tab, [
    (:vivica, in_hand), (:thorne, in_hand), (:faith, on_table), (:rex, on_table),
    (:gale, on_table), (:odile, discarded), (:raven, discarded),
  ])
  expect facts_of(tab, :faith) == ["Wed to Rex", "In prison"]
  expect facts_of(tab, :rex) == ["Rich", "Wed to Faith"]
  expect history_of(tab, :rex)
    == ["Faith weds Rex in a small, private ceremony for nine hundred enemies."]
}

test "the list is on the recap, and its histories outlast the episode" {
  tab = open_tape(tape_through(1, deal: 1001))
  click_each(tab, ["Read the recap", "Who's who"])
  expect tab.texts(entry(:rex, ".place")) == [discarded]
  click_each(tab, ["Close", "Roll episode 2", "Who's who"])
  expect tab.texts(entry(:rex, ":is(.place, .tag)")) == [in_hand, "Rich", "Dead", "Grudge"]

  rex = history_of(tab, :rex)
  expect rex.map(events_told_by) == [[:slap], [:clifftop], []]
  expect rex[2] == "Rex leaves the cast, and does not rest in peace."
  dante = history_of(tab, :dante)
  expect dante.map(events_told_by) == [[:slap], [:clifftop], [:blackmail], [:wedding], [:divorce]]
  expect dante.all(line => line.contains("Dante") and not line.starts_with("Dante"))
}

test "through a random season, the open list has the facts and histories that recasting would" {
  set_time_limit(3m)
  full = tape_of_whims(each(1, 2))
  tab = open_tape(Tape { ..full, episodes: [[]] })
  tab.click("Who's who")
  for number, moves in full.episodes {
    for count in 0..=moves.size by 3 {
      tape = Tape { ..full, episodes: full.episodes[..number] + [moves[..count]] }
      store_tape(tab, tape)
      bible = season_on(tape).current.board.bible
      for who in Character.all {
        expect facts_of(tab, who) == facts_about(bible.facts, who).map(fact => tag_for(fact, who))
        expect history_of(tab, who) == biography(bible, who)
      }
    }
  }
}

fn tag_for(fact: Fact, who: Character) -> Text {
  match (fact.state, fact.other_than(who)) {
    (:married, some(spouse)) => "Wed to {spouse.called}"
    (:in_love, some(lover)) => "Loves {lover.called}"
    else => fact.state.label
  }
}

test "the list is opened, read and closed by the keyboard" {
  tab = open_season()
  tab.resize(844, 390)
  tab.focus("How to play")
  tab.press("tab")
  tab.press("enter")
  expect tab.is_focused(css(".cast")) and not is_in_list(tab, entry(:raven, "h3"))
  tab.press("end")
  expect becomes_true(2s, () => is_in_list(tab, entry(:raven, "h3")))

  tab.press("tab")
  expect tab.is_focused("Odile’s history") and not tab.is_visible(entry(:odile, "li"))
  tab.press("enter")
  expect tab.is_visible(entry(:odile, "li")) and is_in_list(tab, "Odile’s history")
  tab.press("shift+tab")
  tab.press("shift+tab")
  expect tab.is_focused("Close")
  tab.press(each("enter", "escape"))
  expect tab.count(css("dialog")) == 0 and tab.is_focused("Who's who")
}

test "a history stays unfolded and keeps the focus as its entry moves, up or down" {
  who = each(Character.odile, :rex)
  tape = rewound(tape_through(1), sal, :drawing, act: 1)
  tab = open_tape(tape)
  tab.resize(1280, 800)
  tab.click("Who's who")
  tab.press_in("{who.called}’s history", "enter")

  var positions = Set<Int?>()
  for later in [tape_through(1), tape_through(2), tape_through(3), tape] {
    store_tape(tab, later)
    positions.add(tab.texts(css(".member h3")).find("{who.full_name}"))
    expect tab.count(css("details[open]")) == 1 and tab.count(entry(who, "details[open]")) == 1
    expect tab.is_focused("{who.called}’s history") and is_in_list(tab, "{who.called}’s history")
  }

  expect positions.size > 1
}

test "a double click opens the list once, and one on Close makes no move behind it" {
  (width, height) = each((1280, 800), (360, 640), (844, 390))
  tab = open_season()
  tab.resize(width, height)
  saved = saved_text(tab)
  tab.double_click("Who's who")
  wait(1s)
  expect tab.count(css(".member")) == 12
  tab.double_click("Close")
  wait(1s)
  expect tab.count(css("dialog")) == 0 and saved_text(tab) == saved
}

fn is_in_list(tab: BrowserTab, target: Str) -> Bool {
  is_within(tab.bounding_box(target), edges_of(tab.bounding_box(css(".cast"))))
}

test "on a laptop, all twelve can be seen at once" {
  tab = open_tape(tape_through(3, deal: 1001))
  tab.resize(1280, 800)
  tab.click("Who's who")
  wait(1s)
  list = tab.bounding_box(css(".cast"))
  expect tab.bounding_boxes(css(".member")).count(box => is_within(box, edges_of(list))) == 12
}

test "the longest season's histories fit a laptop and a phone held either way" {
  set_time_limit(3m)
  (width, height) = each((1280, 800), (320, 568), (844, 390), (568, 320))
  tab = open_tape(tape_of_whims(1, seats: usual_seats + [:rival(:bev)]))
  tab.resize(width, height)
  tab.click("Who's who")
  for who in Character.all { expect not history_of(tab, who).is_empty() }

  expect is_within(tab.bounding_box(css(".cast")), window_of(width, height))
  expect is_within(tab.bounding_box("Close"), window_of(width, height))
  expect not tab.overflows_horizontally(css(".cast"))
  for who in Character.all {
    parts = tab.bounding_boxes(entry(who, ":is(.portrait, h3, .role, .place, .tag, summary, ol)"))
    for position, part in parts {
      expect not parts[..position].any(other => other.overlaps(part))
    }
  }
}
