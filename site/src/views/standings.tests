import test_tabs { css }
import ../helpers { open_tape }
import ../rules/seats { table_for }
import ../sample_seasons { tape_of_dead_air, tape_through }

with test_tabs

test "the standings add up the season, with the highest total first" {
  tab = open_tape(tape_through(3))
  tab.click("Read the recap")
  expect tab.texts(css("td")).join(" ") == "Marge 16 34 12 62 You 34 0 10 44 Sal 0 9 24 33"
}

test "the person in the first seat is last if their total is" {
  tab = open_tape(tape_through(3, deal: 1001))
  tab.click("Read the recap")
  expect tab.texts(css("td:first-child, td:last-child")).join(" ") == "Marge 57 Sal 53 You 48"
}

test "the standings of four writers have four episodes" {
  tab = open_tape(tape_through(4, seats: table_for(4).all))
  tab.click("Read the recap")
  expect tab.texts(css("th")) == ["Writer", "Ep 1", "Ep 2", "Ep 3", "Ep 4", "Total"]
  expect tab.texts(css("td")).join(" ")
    == "Bev 37 0 41 14 92 You 10 19 11 39 79 Sal 13 34 15 13 75 Marge 0 9 0 7 16"
  expect tab.is_visible("Find out next season.")
}

test "a tie is in the order of the seats, and episodes that are still to come are blank" {
  tab = open_tape(tape_of_dead_air())
  tab.click("Read the recap")
  expect tab.texts(css("td")).join("|") == "Ann|0||||0|Bob|0||||0"
}
