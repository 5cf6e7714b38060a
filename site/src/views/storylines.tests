import test_tabs { BrowserTab, css }
import ../helpers { click_each, open_tape }
import ../rules/seats { people }
import ../sample_seasons { tape_through }
import ../state/tape { Tape }

with test_tabs

fn part_of(row: Int, part: Str) -> Text { css(".storyline:nth-of-type({row}) {part}") }

fn words_of(tab: BrowserTab, row: Int) -> List<Text> {
  tab.texts(part_of(row, ":is(h3, .fate, .tag, .scene, .worth > *)"))
}

test "a wrapped storyline says that its lead died in it, and is the same once they're back" {
  tab = open_tape(Tape { seed: 101, seats: people(["Ann", "Bob", "Cy"]), episodes: [[]] })
  old_hair = tab.attribute(part_of(1, ".hair"), "d")
  click_each(tab, ["I'm Ann", "Draw from the deck", "Extend Vivica’s storyline", "Play Poisoned"])
  click_each(tab, ["Air it", "Discard Sister Faith"])
  wrapped: List<Text> = ["Vivica", "Died in this storyline", "Poisoned", "3 ★", "Ann", "for keeps"]
  expect words_of(tab, 1) == wrapped

  click_each(tab, ["I'm Bob", "Recast Vivica", "Vivica is dead", "Recast and take"])
  new_hair = tab.attribute(css(".hand li:has(.new) .hair"), "d")
  click_each(tab, ["Play Vivica Sterling", "Play Evil Twin", "Play Nasty Fall", "Air it"])
  expect words_of(tab, 1) == wrapped and tab.attribute(part_of(1, ".hair"), "d") == old_hair
  expect words_of(tab, 2)
    == ["Vivica", "Grudge", "Evil twin", "Coma", "Evil Twin", "Nasty Fall", "2 ★", "Bob"]
  expect tab.attribute(part_of(2, ".hair"), "d") == new_hair and new_hair != old_hair

  // A portrait draws facts too.
  expect not tab.has_text(css(".storyline"), "Dead") and tab.count(css(".storyline .departed")) == 0
}

test "a storyline that ended in a death is marked as kept" {
  tab = open_tape(tape_through(3))
  expect tab.texts(css(".wrapped h3")) == ["Crystal"]
  expect tab.texts(css(".wrapped .worth > *")) == ["10 ★", "You", "for keeps"]
}
