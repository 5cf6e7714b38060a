import test_tabs { css }
import ../helpers { click_each, open_season, open_tape }
import ../rules/seats { table_for }
import ../sample_seasons { tape_through }

with test_tabs

test "a double click rolls one episode, with the last one's ratings banked" {
  tab = open_tape(tape_through(1))
  tab.click("Read the recap")
  tab.double_click("Roll episode 2")
  expect tab.is_visible("Episode 2 of 3 · Act 1 of 6") and tab.is_visible("Marge is writing…")
  expect tab.texts(css(".scoreboard small"))
    == ["9 cards · 34 ★ banked", "9 cards · 16 ★ banked", "9 cards · 0 ★ banked"]
}

test "the finale names the winner, and has every episode's recap" {
  tab = open_tape(tape_through(3))
  tab.click("Read the recap")
  expect tab.is_visible("Marge wins the Golden Soap Dish!")
  expect tab.is_visible("While Crystal Was Sleeping")
  tab.click("Episode 1")
  expect tab.count(css(".told")) == 20
  click_each(tab, ["Renew for another season", "Start writing", "Start a new one"])
  expect tab.is_visible("Episode 1 of 3 · Act 1 of 6") and tab.is_visible("Draw from the deck")
}

test "the award says “win” to a lone winner called You, however that's typed" {
  name = each("You", "YOU", "You\u{200b}")
  tab = open_tape(tape_through(3, deal: 1, seats: [:person(name), :rival(:marge), :rival(:sal)]))
  tab.click("Read the recap")
  expect tab.texts(css(".award h2")) == ["{name} win the Golden Soap Dish!"]
}

test "the second half of a double click can't skip the recap" {
  (episodes, label) = each((1, "Roll episode 2"), (3, "Renew for another season"))
  tab = open_tape(tape_through(episodes))

  // On a phone of the right height, that button appears just where "Read the recap" was.
  tab.resize(390, 800)
  first = tab.bounding_box("Read the recap")
  tab.click("Read the recap")
  second = tab.bounding_box(label)
  tab.reload()
  tab.resize(390, (808.0 + second.y - first.y).to_int_clamped(300, 1200))
  tab.double_click("Read the recap")
  expect tab.is_visible(label) and tab.count(css("dialog")) == 0
}

test "four writers play four episodes, and Bev opens the last" {
  seats = table_for(4).all
  first = open_season(seats: seats)
  expect first.is_visible("Episode 1 of 4 · Act 1 of 6") and first.is_visible("Draw from the deck")
  expect first.texts(css(".deck small")) == ["39 cards"]
  expect first.texts(css(".scoreboard small")) == ["9 cards", "9 cards", "9 cards", "9 cards"]
  first.close()

  tab = open_tape(tape_through(3, seats: seats))
  tab.click("Read the recap")
  expect tab.is_visible("Tune in tomorrow.") and tab.count(css(".award")) == 0
  tab.click("Roll episode 4")
  expect tab.is_visible("Bev is writing…") and tab.count(css(".hand li")) == 9
}
