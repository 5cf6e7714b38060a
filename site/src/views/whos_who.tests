import test_tabs { BrowserTab, becomes_true, css, role }
import ../helpers { click_each, open_season, open_tape, tape_through }
import ../rules/cast { Character }
import ../state/tape { Tape }
import ../story/narration { events_told_by }

with test_tabs

const in_hand = "In your hand"
const on_table = "On the table"
const discarded = "In the discards"
const unseen = "In the deck or a hidden hand"

fn entry(who: Character, part: Str) -> Text { css(".member[data-who={who.name}] {part}") }

fn facts_of(tab: BrowserTab, who: Character) -> List<Text> { tab.texts(entry(who, ".tag")) }

// Unfolds a history, and reads it.
fn history_of(tab: BrowserTab, who: Character) -> List<Text> {
  if tab.count(entry(who, "details:not([open])")) > 0 { tab.click("{who.called}’s history") }
  tab.texts(entry(who, "li"))
}

// The list begins with these characters in these places, and has everyone else out of sight.
fn expect_places(tab: BrowserTab, first: [(Character, Str)]) {
  rest = Character.all.filter(who => not first.any(pair => pair.0 == who))
  expect tab.texts(css(".member h3"))
    == (first.map(pair => pair.0) + rest).map(who => "{who.full_name}")
  expect tab.texts(css(".member .place"))
    == first.map(pair => "{pair.1}") + rest.map(_ => "{unseen}")
}

test "before any move, the list has your hand, the table, the discards and then the rest" {
  tab = open_tape(Tape { seed: 101, episodes: [[]] })
  tab.click("Who's who")
  expect tab.texts(css(".member h3")) == [
    "Sister Faith", "Rex Derrick", "Vivica Sterling", "Raven LaRue", "Thorne Sterling",
    "Dr. Brick Mercy", "Crystal Chablis", "Dante Nocturne", "Lacey Storm", "Captain Gale",
    "Countess Odile", "Chase Hunter",
  ]
  expect_places(tab, [(:faith, in_hand), (:rex, in_hand), (:vivica, on_table), (:raven, discarded)])
  expect tab.texts(entry(:lacey, ":is(h3, .role, .tag, .uneventful)"))
    == ["Lacey Storm", "Weather anchor", "Amnesia", "Nothing has happened to Lacey yet."]
  expect facts_of(tab, :raven) == ["Coma", "Grudge"]
  expect history_of(tab, :raven) == ["Raven is written out, and somehow hears about it."]
}

test "a wrapped storyline's lead is in the discards, and a death is in the widower's history" {
  tab = open_tape(Tape { seed: 101, episodes: [[]] })
  click_each(tab, ["Draw from the deck", "Extend Vivica’s storyline", "Play Poisoned", "Air it"])
  tab.click("Who's who")
  expect tab.texts(css(".wrapped h3")) == ["Vivica"]
  expect_places(tab, [
    (:faith, in_hand),
    (:rex, in_hand),
    (:vivica, discarded),
    (:raven, discarded),
  ])
  expect facts_of(tab, :vivica) == ["Dead", "Grudge"] and facts_of(tab, :thorne) == ["Secret"]

  poisoning = "Vivica says “Tomorrow I change my will,” sips the soup, and dies. Thorne is widowed, and will look devastating in black."
  expect history_of(tab, :vivica)
    == [poisoning, "Vivica leaves the cast, and does not rest in peace."]
  expect history_of(tab, :thorne) == [poisoning]
}

test "someone who's recast has their card's new face, and all of their history" {
  tab = open_season()
  old_hair = tab.attribute(css(".outcast .hair"), "d")
  click_each(tab, ["Recast Odile", "Odile is dead", "Recast and take", "Who's who"])
  expect_places(tab, [(:vivica, in_hand), (:thorne, in_hand), (:odile, in_hand), (:rex, on_table)])
  hair = tab.attribute(entry(:odile, ".hair"), "d")
  expect hair == tab.attribute(css(".hand li:has(.new) .hair"), "d") and hair != old_hair
  expect facts_of(tab, :odile) == ["Grudge"]
  expect history_of(tab, :odile) == [
    "Odile is written out and, though dead, is furious.",
    "Odile returns with an entirely different face. It is never again mentioned that Odile is dead.",
  ]
}

test "a half-written pitch isn't in the list, and looking changes neither it nor the save" {
  tab = open_season()
  click_each(tab, ["Draw from the deck", "Play Thorne Sterling", "Play Alien Abduction"])
  saved = tab.stored(:local, "season")
  tab.click("Who's who")
  expect tab.texts(entry(:thorne, ":is(.place, .tag, .uneventful)"))
    == [in_hand, "Wed to Vivica", "Secret", "Nothing has happened to Thorne yet."]
  expect history_of(tab, :odile).size == 1 and tab.is_visible(role(:dialog, "Who's who"))

  if each(true, false) { tab.press("escape") } else { tab.click("Close") }
  expect tab.count(css("dialog")) == 0 and tab.stored(:local, "season") == saved
  expect tab.texts(css(".hand [aria-pressed=true] strong")) == ["Thorne", "Alien Abduction"]
  click_each(tab, ["Play Dramatic Return", "Air it"])
  expect tab.texts(css(".score")) == ["6 ★", "0 ★", "0 ★"]
}

test "the rivals play on behind the list, which keeps up with them" {
  tab = open_season()
  click_each(tab, ["Draw from the deck", "Skip to discard", "Discard Flashback", "Who's who"])
  expect tab.texts(css(".prompt")) == ["Marge is writing…"] and facts_of(tab, :rex) == ["Rich"]
  expect becomes_true(1m, () => tab.has_text(css(".prompt"), "Your turn."))
  expect_places(tab, [
    (:vivica, in_hand), (:thorne, in_hand), (:faith, on_table), (:rex, on_table),
    (:gale, on_table), (:odile, discarded), (:raven, discarded),
  ])
  expect facts_of(tab, :faith) == ["Wed to Rex", "In prison"]
  expect facts_of(tab, :rex) == ["Rich", "Wed to Faith"]
  expect history_of(tab, :rex)
    == ["Faith weds Rex in a small, private ceremony for nine hundred enemies."]
}

test "the list is on the recap, and its histories outlast the episode" {
  tab = open_tape(tape_through(1, deal: 1001))
  click_each(tab, ["Read the recap", "Who's who"])
  expect tab.texts(entry(:rex, ".place")) == [discarded]
  click_each(tab, ["Close", "Roll episode 2", "Who's who"])
  expect tab.texts(entry(:rex, ":is(.place, .tag)")) == [in_hand, "Rich", "Dead", "Grudge"]

  rex = history_of(tab, :rex)
  expect rex.map(events_told_by) == [[:slap], [:clifftop], []]
  expect rex[2] == "Rex leaves the cast, and does not rest in peace."
  dante = history_of(tab, :dante)
  expect dante.map(events_told_by) == [[:slap], [:clifftop], [:blackmail], [:wedding], [:divorce]]
  expect dante.all(line => line.contains("Dante") and not line.starts_with("Dante"))
}
