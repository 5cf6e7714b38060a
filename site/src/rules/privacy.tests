import ./seats { Seats, people }

test "a turn that's claimed shows its hand until it ends, and the next person's stays hidden" {
  var season = Season(3, Seats(people(["Ann", "Bob"])))
  expect awaited(season, none) == 0 and shown_hand(season, none).is_empty()

  claimed = turn_of(season)
  season.play(:draw)
  expect open_step(season, claimed) == :writing and shown_hand(season, claimed).size == 10
  season.play(:discard(season.current.hand(0)[0]))
  expect awaited(season, claimed) == 1 and open_step(season, claimed) is none
  expect shown_hand(season, claimed).is_empty()
}

test "a claim is no good in another season" {
  claimed = turn_of(Season(3, Seats(people(["Ann", "Bob"]))))
  expect shown_hand(Season(4, Seats(people(["Ann", "Bob"]))), claimed).is_empty()
  expect shown_hand(Season(3, Seats(people(["Cy", "Bob"]))), claimed).is_empty()
}
