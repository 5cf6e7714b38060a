// These read a recap, as it is shown and as it is copied.
import test_tabs { css, wait }
import ../helpers { click_each, open_tape }
import ../sample_seasons { tape_of_dead_air, tape_of_whims, tape_through }
import ../story/scripts { events_told_by }

with test_tabs

test "the recap tells each event on the table once, in the order that it was played" {
  tape = tape_through(1)
  tab = open_tape(tape)
  expect tab.is_visible("That’s a wrap! Marge went out, for a bonus of 5 ★.")
  expect tab.texts(css(".worth b")) == ["2 ★", "22 ★", "5 ★", "12 ★", "4 ★"]

  // Each move's scenes are found on the table, where their hover cards tell them.
  leads = tab.texts(css(".storyline h3"))
  var expected = List<Text>(), counts = List.filled(leads.size, 0)
  for move in tape.episodes[0] {
    :air(pitch) = move else continue
    row = leads.find(pitch.lead.called) else panic("a storyline is missing")
    for _ in pitch.scenes {
      counts[row] += 1
      tab.hover(css(".storyline:nth-of-type({row + 1}) li:nth-child({counts[row]}) .scene"))
      wait(1s)
      expected.extend(tab.texts(css(".scene-story")))
      tab.press("escape")
    }
  }

  tab.click("Read the recap")
  expect expected.size == 20 and tab.texts(css(".told")) == expected
}

test "the recap that's copied is the one that's shown" {
  tab = open_tape(tape_through(1))
  click_each(tab, ["Read the recap", "Copy this recap"])
  parts = (tab.copied() else "").split_text("\n\n").list().map(part => "{part}")
  expect parts[1..parts.size - 1] == tab.texts(css(".passage p"))
}

test "every episode's recap, shown or copied, tells the events that were aired" {
  set_time_limit(2m)
  tape = tape_of_whims(each(0..4))
  tab = open_tape(tape)
  tab.click("Read the recap")
  for position, moves in tape.episodes {
    click_each(tab, ["Episode {position + 1}", "Copy this recap"])
    aired = moves.flat_map(move => if move is :air(pitch) { pitch.scenes } else { [] })
    expect tab.texts(css(".told")).flat_map(events_told_by) == aired.map(scene => scene.event)

    heading = "As the Deck Turns, episode {position + 1}: {tab.texts(css(".digest h2"))[0]}"
    ending = tab.texts(css(".digest footer p")).join(" ")
    expect tab.copied() == ([heading] + tab.texts(css(".passage p")) + [ending]).join("\n\n")
  }
}

test "a paragraph's picture shows its character as the paragraph leaves them" {
  tab = open_tape(tape_through(1))
  tab.click("Read the recap")
  [first, second] = tab.texts(css(".passage:has(.faded) p")) else panic("two people go missing")
  expect first.contains("Gale is taken up by a flying saucer")
  expect second.contains("Thorne vanishes into the fog")
}

test "a season with three resurrections is named after just one, shown or copied" {
  tab = open_tape(tape_through(3, deal: 1001))
  tab.click("Read the recap")
  titles = ["Odile Only Lives Twice", "A Stranger Called Chase", "The People v. Thorne"]
  for position, title in titles {
    click_each(tab, ["Episode {position + 1}", "Copy this recap"])
    expect tab.texts(css(".digest h2")) == [title]
    expect (tab.copied() else "").starts_with(
      "As the Deck Turns, episode {position + 1}: {title}\n"
    )
  }
}

test "an episode with no scenes is Dead Air, and its recap still asks its questions" {
  tab = open_tape(tape_of_dead_air())
  click_each(tab, ["Read the recap", "Copy this recap"])
  expect tab.texts(css(".digest h2, .lull"))
    == ["Dead Air", "Everyone stares meaningfully for an hour."]
  expect tab.is_visible("The recap is on your clipboard.")
  expect tab.copied() == """
    As the Deck Turns, episode 1: Dead Air

    Is Odile really dead, or just renegotiating? Did Raven’s finger just move? Why is Chase smiling like that? Tune in tomorrow.
    """
}
