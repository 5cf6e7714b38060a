import ./seats { Seats, people }

test "picking up the device shows a hand until the turn ends, and the next person's stays hidden" {
  var season = Season(3, Seats(people(["Ann", "Bob"])))
  expect awaited(season, none) == 0 and shown_hand(season, none).is_empty()

  held_for = turn_of(season)
  season.play(:draw)
  expect open_step(season, held_for) == :writing and shown_hand(season, held_for).size == 10
  season.play(:discard(season.current.hand(0)[0]))
  expect awaited(season, held_for) == 1 and open_step(season, held_for) is none
  expect shown_hand(season, held_for).is_empty()
}

test "having picked up the device counts for nothing in another season" {
  held_for = turn_of(Season(3, Seats(people(["Ann", "Bob"]))))
  expect shown_hand(Season(4, Seats(people(["Ann", "Bob"]))), held_for).is_empty()
  expect shown_hand(Season(3, Seats(people(["Cy", "Bob"]))), held_for).is_empty()
}
