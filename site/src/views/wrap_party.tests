import test_tabs { BrowserTab, css, wait }
import ../helpers { click_each, open_season, open_tape }
import ../rules/seats { table_for }
import ../sample_seasons { tape_of_whims, tape_through }
import ../story/narration { events_told_by }

with test_tabs

test "the recap tells each event on the table once, in the order that it was played" {
  tape = tape_through(1)
  tab = open_tape(tape)
  expect tab.is_visible("That’s a wrap! Marge went out, for a bonus of 5 ★.")
  expect tab.texts(css(".worth b")) == ["2 ★", "22 ★", "5 ★", "12 ★", "4 ★"]

  // Each move's scenes are found on the table, where their hover cards tell them.
  leads = tab.texts(css(".storyline h3"))
  var expected = List<Text>(), counts = List.filled(leads.size, 0)
  for move in tape.episodes[0] {
    :air(pitch) = move else continue
    row = leads.find(pitch.lead.called) else panic("a storyline is missing")
    for _ in pitch.scenes {
      counts[row] += 1
      tab.hover(css(".storyline:nth-of-type({row + 1}) li:nth-child({counts[row]}) .scene"))
      wait(1s)
      expected.extend(tab.texts(css(".scene-story")))
      tab.press("escape")
    }
  }

  tab.click("Read the recap")
  expect expected.size == 20 and tab.texts(css(".told")) == expected
}

test "the recap that's copied is the one that's shown" {
  tab = open_tape(tape_through(1))
  click_each(tab, ["Read the recap", "Copy this recap"])
  parts = (tab.copied() else "").split_text("\n\n").list().map(part => "{part}")
  expect parts[1..parts.size - 1] == tab.texts(css(".passage p"))
}

test "every episode's recap, shown or copied, tells the events that were aired" {
  set_time_limit(2m)
  tape = tape_of_whims(each(0..4))
  tab = open_tape(tape)
  tab.click("Read the recap")
  for position, moves in tape.episodes {
    click_each(tab, ["Episode {position + 1}", "Copy this recap"])
    aired = moves.flat_map(move => if move is :air(pitch) { pitch.scenes } else { [] })
    expect tab.texts(css(".told")).flat_map(events_told_by) == aired.map(scene => scene.event)

    heading = "As the Deck Turns, episode {position + 1}: {tab.texts(css(".digest h2"))[0]}"
    ending = tab.texts(css(".digest footer p")).join(" ")
    expect tab.copied() == ([heading] + tab.texts(css(".passage p")) + [ending]).join("\n\n")
  }
}

test "a double click rolls one episode, with the last one's ratings banked" {
  tab = open_tape(tape_through(1))
  tab.click("Read the recap")
  tab.double_click("Roll episode 2")
  expect tab.is_visible("Episode 2 of 3 · Act 1 of 6") and tab.is_visible("Marge is writing…")
  expect tab.texts(css(".scoreboard small"))
    == ["9 cards · 34 ★ banked", "9 cards · 16 ★ banked", "9 cards · 0 ★ banked"]
}

test "a storyline that ended in a death is marked as kept" {
  tab = open_tape(tape_through(3))
  expect tab.texts(css(".wrapped h3")) == ["Crystal"]
  expect tab.texts(css(".wrapped .worth > *")) == ["10 ★", "You", "for keeps"]
}

test "the finale adds up the season, and has every episode's recap" {
  tab = open_tape(tape_through(3))
  tab.click("Read the recap")
  expect tab.texts(css("td")).join(" ") == "Marge 16 34 12 62 You 34 0 10 44 Sal 0 9 24 33"
  expect tab.is_visible("Marge wins the Golden Soap Dish!")
  expect tab.is_visible("While Crystal Was Sleeping")
  tab.click("Episode 1")
  expect tab.count(css(".told")) == 20
  click_each(tab, ["Renew for another season", "Start writing", "Start a new one"])
  expect tab.is_visible("Episode 1 of 3 · Act 1 of 6") and tab.is_visible("Draw from the deck")
}

// Takes whichever step the page invites, as a new player might.
fn follow_the_lights(tab: BrowserTab) {
  for label in [
    "Fast-forward", "Draw from the deck", "Read the recap", "Roll episode 2", "Roll episode 3",
    "Roll episode 4",
  ] {
    if tab.is_visible(label) { return tab.click(label) }
  }

  if tab.count(css(".audition")) > 0 { return tab.click(css(".audition:nth-child(1 of :enabled)")) }
  if tab.is_visible("Air it") and not tab.is_disabled("Air it") { return tab.click("Air it") }
  for selector in [
    ".discarding li:first-child button",
    ".storyline:nth-child(1 of :has(.inviting)) .choose",
    ".drafting li:nth-child(1 of :has(.inviting)) button",
  ] {
    if tab.count(css(selector)) > 0 { return tab.click(css(selector)) }
  }

  tab.click("Skip to discard")
}

test "a whole season can be played by following the page's hints" {
  set_time_limit(5m)
  tab = open_season()
  for _ in 0..300 {
    if tab.is_visible("Renew for another season") { break }
    follow_the_lights(tab)
  }

  expect tab.has_text(css(".award"), "the Golden Soap Dish!")
}

test "the second half of a double click can't skip the recap" {
  (episodes, label) = each((1, "Roll episode 2"), (3, "Renew for another season"))
  tab = open_tape(tape_through(episodes))

  // On a phone of the right height, that button appears just where "Read the recap" was.
  tab.resize(390, 800)
  first = tab.bounding_box("Read the recap")
  tab.click("Read the recap")
  second = tab.bounding_box(label)
  tab.reload()
  tab.resize(390, (808.0 + second.y - first.y).to_int_clamped(300, 1200))
  tab.double_click("Read the recap")
  expect tab.is_visible(label) and tab.count(css("dialog")) == 0
}

test "a paragraph's picture shows its character as the paragraph leaves them" {
  tab = open_tape(tape_through(1))
  tab.click("Read the recap")
  [first, second] = tab.texts(css(".passage:has(.faded) p")) else panic("two people go missing")
  expect first.contains("Gale is taken up by a flying saucer")
  expect second.contains("Thorne vanishes into the fog")
}

test "a season with three resurrections is named after just one, shown or copied" {
  tab = open_tape(tape_through(3, deal: 1001))
  tab.click("Read the recap")
  titles = ["Odile Only Lives Twice", "A Stranger Called Chase", "The People v. Thorne"]
  for position, title in titles {
    click_each(tab, ["Episode {position + 1}", "Copy this recap"])
    expect tab.texts(css(".digest h2")) == [title]
    expect (tab.copied() else "").starts_with(
      "As the Deck Turns, episode {position + 1}: {title}\n"
    )
  }

  expect tab.texts(css("td:first-child, td:last-child")).join(" ") == "Marge 57 Sal 53 You 48"
}

test "four writers play four episodes, and Bev opens the last" {
  seats = table_for(4).all
  first = open_season(seats: seats)
  expect first.is_visible("Episode 1 of 4 · Act 1 of 6") and first.is_visible("Draw from the deck")
  expect first.texts(css(".deck small")) == ["39 cards"]
  expect first.texts(css(".scoreboard small")) == ["9 cards", "9 cards", "9 cards", "9 cards"]
  first.close()

  tab = open_tape(tape_through(3, seats: seats))
  tab.click("Read the recap")
  expect tab.is_visible("Tune in tomorrow.") and tab.count(css(".award")) == 0
  tab.click("Roll episode 4")
  expect tab.is_visible("Bev is writing…") and tab.count(css(".hand li")) == 9
}

test "the standings of four writers have four episodes" {
  tab = open_tape(tape_through(4, seats: table_for(4).all))
  tab.click("Read the recap")
  expect tab.texts(css("th")) == ["Writer", "Ep 1", "Ep 2", "Ep 3", "Ep 4", "Total"]
  expect tab.texts(css("td")).join(" ")
    == "Bev 37 0 41 14 92 You 10 19 11 39 79 Sal 13 34 15 13 75 Marge 0 9 0 7 16"
  expect tab.is_visible("Find out next season.")
}
