// Who sits round the table.
import json { Json }
import unicode
import ./cast { Character }

pub const fewest_seats = 2
pub const most_seats = 4
pub const longest_name = 12

// A writer is known by their seat's place in the turn order.
pub type Writer = Int where 0 <= it < most_seats
pub type WriterCount = Int where fewest_seats <= it <= most_seats

pub fn first_writers(count: WriterCount) -> List<Writer> {
  List.filled_by(count, seat => Writer(seat))
}

pub table Rival | called: Str {
  marge         | "Marge"
  sal           | "Sal"
  bev           | "Bev"
}

pub Rival is Json

pub type Seat = person(Text) | rival(Rival)

pub Seat is Json

pub const usual_seats: List<Seat> = [:person("You"), :rival(:marge), :rival(:sal)]

pub fn Seat.called(self) -> Str {
  match self {
    :person(name) => name
    :rival(rival) => rival.called
  }
}

pub fn is_same_name(one: Str, other: Str) -> Bool {
  unicode.name_key(one) == unicode.name_key(other)
}

// `seat` is a place in the turn order, counted from 0.
pub type BadSeats =
  | wrong_count
  | nobody_human
  | blank_name(seat: Int)
  | untrimmed_name(seat: Int)
  | long_name(Text)
  | cast_name(Text)
  | shared_name(Text)
  | you_in_company

// The rule as a player is told it.
spec fn are_good(seats: [Seat]) -> Bool {
  people = seats.count(seat => seat is :person(_))
  2 <= seats.size <= 4
    and people >= 1
    and (every seat in seats {
      if seat is :person(name) {
        is_good_name(name) and (people == 1 or not is_same_name(name, "You"))
      }
    })
    and (every later, seat in seats {
      every other in seats[..later] { not is_same_name(seat.called(), other.called()) }
    })
}

spec fn is_good_name(name: Str) -> Bool {
  unicode.trim(name) == name
    and 1 <= unicode.grapheme_count(name) <= 12
    and every who in Character.all {
      not is_same_name(name, who.called) and not is_same_name(name, who.full_name)
    }
}

// The seats of a season, in turn order.
pub type Seats { pub readonly all: List<Seat> }
  claim are_good(@all)

// Fails with a BadSeats.
pub fn Seats.new(seats: [Seat]) -> Seats {
  claim succeeds == are_good(seats)
  claim if succeeds { result.all == seats }

  if seats.size < fewest_seats or seats.size > most_seats { fail BadSeats.wrong_count }
  people = seats.count(seat => seat is :person(_))
  if people == 0 { fail BadSeats.nobody_human }
  for position, seat in seats {
    if seat is :person(name) {
      check_name(name, position)
      if people > 1 and is_same_name(name, "You") { fail BadSeats.you_in_company }
    }

    if seats[..position].first_where(other => is_same_name(seat.called(), other.called()))
        is some(first) {
      fail BadSeats.shared_name(first.called())
    }
  }

  Seats { all: seats }
}

pub fn Seats.usual() -> Seats {
  Seats(usual_seats) catch _ { panic("the usual seats are bad") }
}

pub fn Seats.count(self) -> WriterCount { @all.size }

pub fn Seats.writers(self) -> List<Writer> { first_writers(@count()) }

pub fn Seats.name_of(self, writer: Writer) -> Str { @all[writer].called() }

// This is none if there are two or more people.
pub fn Seats.lone_person(self) -> Writer? {
  if @all.count(seat => seat is :person(_)) > 1 { return none }
  Writer(try @all.find_where(seat => seat is :person(_)))
}

// This is none if a person sits there.
pub fn Seats.rival_at(self, writer: Writer) -> Rival? {
  :rival(rival) = @all[writer] else return none
  rival
}

fn check_name(name: Str, seat: Int) {
  claim succeeds == is_good_name(name)

  // A character is what a reader would count as one, however it's encoded.
  length = unicode.grapheme_count(name)
  if length == 0 { fail BadSeats.blank_name(seat) }
  if unicode.trim(name) != name { fail BadSeats.untrimmed_name(seat) }
  if length > longest_name { fail BadSeats.long_name(name) }
  if Character.all.any(who => is_same_name(name, who.called) or is_same_name(name, who.full_name)) {
    fail BadSeats.cast_name(name)
  }
}
