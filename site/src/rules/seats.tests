// The writers in the usual seats.

pub const you: Writer = 0
pub const marge: Writer = 1
pub const sal: Writer = 2

// The usual seats, without Sal or with Bev.
pub fn table_for(count: WriterCount) -> Seats { Seats((usual_seats + [Seat.rival(:bev)])[..count]) }

pub const widest_names = ["WWWWWWWWWWWW", "WWWWWWWWWWWM", "MWWWWWWWWWWW", "WWWWWMWWWWWW"]

pub fn people(names: [Str]) -> List<Seat> { names.map(name => Seat.person(name)) }

test "there are two to four seats, and one at least holds a person" {
  expect Seats(people(["Ann"])) fails BadSeats.wrong_count
  expect Seats(people(["Ann", "Bob"])) succeeds
  expect Seats(usual_seats + [Seat.rival(:bev)]) succeeds
  expect Seats(people(["Ann", "Bob", "Cy", "Di", "Ed"])) fails BadSeats.wrong_count
  expect Seats([:rival(:marge), :rival(:sal)]) fails BadSeats.nobody_human
}

test "a name is trimmed, and has one to twelve characters as a reader counts them" {
  expect Seats(people(["Ann", ""])) fails BadSeats.blank_name(1)
  expect Seats(people(["Ann\u{a0}", "Bob"])) fails BadSeats.untrimmed_name(0)
  expect Seats(people(["Ann", "Bartholomew X"])) fails BadSeats.long_name("Bartholomew X")
  expect Seats(people(["A", "BartholomewX", "e\u{308}".repeat(12), "👍🏽".repeat(12)])) succeeds
}

test "no two seats share a name, whatever its case" {
  expect Seats(people(["Ann", "Bob", "aNN"])) fails BadSeats.shared_name("Ann")
  expect Seats(people(["Zoë", "ZOE\u{308}"])) fails BadSeats.shared_name("Zoë")
  expect Seats(people(["Zoë", "Zoe"])) succeeds
  expect Seats([:person("sal"), :rival(:sal)]) fails BadSeats.shared_name("sal")
  expect Seats([:person("Ann"), :rival(:bev), :rival(:bev)]) fails BadSeats.shared_name("Bev")
  expect Seats([:person("Sal"), :rival(:marge)]) succeeds
}

test "nobody takes a cast member's name, short or full" {
  expect Seats(people(["Ann", each("rex", "ODILE", "Lacey Storm")])) fails BadSeats.cast_name(_)
  expect Seats(people(["Ann", "Rexy"])) succeeds
}

test "only a lone person may be You" {
  name = each("You", "yOU")
  expect Seats(people(["Ann", name])) fails BadSeats.you_in_company
  expect Seats([:rival(:bev), :person(name)]) succeeds
}

test "a save is held to the rules for every season, and not to those for a new one" {
  for name in ["\u{200b}", "Ann\u{200b}", "R\u{200b}ex", "You\u{200b}", "\u{202e}Bob"] {
    seats = people(["Ann", name])
    expect Seats(seats) fails
    expect Seats.restore(seats)?.all == seats
  }

  for name in ["", " Bob", "Bartholomew X", "aNN", "rex", "yOU"] {
    expect Seats.restore(people(["Ann", name])) is none
  }
}
