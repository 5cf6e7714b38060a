import test_tabs { css }
import ../helpers { click_each, open_season, open_tape }
import ../rules/facts { Fact }
import ../rules/seats { marge, you }
import ../sample_seasons { rewound, tape_through }
import ../state/tape { Tape }

with test_tabs

test "a recast character joins your hand with a new face, and without just the chosen fact" {
  (canceled, kept) = each(("Odile is dead", "Grudge"), ("Odile holds a grudge", "Dead"))
  tab = open_season()
  old_hair = tab.attribute(css(".outcast .hair"), "d")
  tab.click("Recast Odile")
  expect tab.is_disabled("Recast and take")
  expect tab.texts(css(".biography li")) == ["Odile is written out and, though dead, is furious."]

  // A change of mind replaces the first choice.
  click_each(tab, ["Odile is dead", "Odile holds a grudge", canceled])
  promised_hair = tab.attribute(css(".makeover > :last-child .hair"), "d")
  tab.click("Recast and take")
  expect tab.texts(css(".hand li:has(.new) strong")) == ["Odile"]
  expect tab.texts(css(".hand li:has(.new) .tag")) == [kept]
  expect tab.attribute(css(".hand li:has(.new) .hair"), "d") == promised_hair
  expect promised_hair != old_hair and tab.count(css(".outcast")) == 0
}

test "backing out of a recasting changes nothing, and leaves you your draw" {
  tab = open_season()
  click_each(tab, ["Recast Odile", "Odile is dead"])
  tab.press("escape")
  expect tab.texts(css(".outcast .tag")) == ["Dead", "Grudge"]
  tab.click("Draw from the deck")
  expect tab.is_disabled("Recast Odile")
}

test "the television shows both actors, and a wrapped storyline keeps the old one" {
  // Crystal dies in the third episode's second turn, and Marge then recasts her.
  var tape = rewound(tape_through(3), marge, :drawing, act: 1)
  tape.episodes[2].push(:recast(:crystal, Fact { who: :crystal, state: :dead }))
  tab = open_tape(tape)
  old_hair = tab.attribute(css(".screen > :first-child .hair"), "d")
  expect tab.attribute(css(".screen > :last-child .hair"), "d") != old_hair
  expect tab.attribute(css(".wrapped .hair"), "d") == old_hair
  expect tab.texts(css(".wrapped .lead > *")) == ["Crystal", "Died in this storyline"]
  expect tab.has_text(css(".caption"), "It is never again mentioned that Crystal is dead.")
}

test "someone who's recast while they're gone is told as still gone" {
  (seed, name, whereabouts) =
    each((3, "Odile", "still dead"), (2, "Gale", "still missing"), (1, "Raven", "still in a coma"))
  tab = open_tape(Tape { seed, episodes: [[]] })
  click_each(tab, ["Recast {name}", "{name} holds a grudge", "Recast and take"])
  story = tab.texts(css(".caption"))[0].replace("Recast! ", "")
  expect story.contains(whereabouts) and story.contains("face")
  expect story.ends_with("It is never again mentioned that {name} holds a grudge.")
  expect not ["returns", "is back", "comes home"].any(words => story.contains(words))
}

test "someone whose death is canceled returns" {
  tab = open_season()
  click_each(tab, ["Recast Odile", "Odile is dead", "Recast and take"])
  expect tab.texts(css(".caption")) == [
    "Recast! Odile returns with an entirely different face. It is never again mentioned that Odile is dead.",
  ]
}
