// Who sits round the table.
import json { Json }
import unicode
import ./cast { Character }
import ./names { has_direction_control, has_too_many_accents, is_same_name, looks_blank }

pub const fewest_seats = 2
pub const most_seats = 4
pub const longest_name = 12

// A writer is known by their seat's place in the turn order.
pub type Writer = Int where 0 <= it < most_seats
pub type WriterCount = Int where fewest_seats <= it <= most_seats

pub fn first_writers(count: WriterCount) -> List<Writer> {
  List.filled_by(count, seat => Writer(seat))
}

pub table Rival | called: Str {
  marge         | "Marge"
  sal           | "Sal"
  bev           | "Bev"
}

pub Rival is Json

pub type Seat = person(Text) | rival(Rival)

pub Seat is Json

pub const usual_seats: List<Seat> = [:person("You"), :rival(:marge), :rival(:sal)]

pub fn Seat.called(self) -> Str {
  match self {
    :person(name) => name
    :rival(rival) => rival.called
  }
}

// How a name looks matters only to a season that's starting. A saved one may be from before it did,
// and still has to load.
pub type Occasion = starting | loading

fn clash(one: Str, other: Str, occasion: Occasion) -> Bool {
  unicode.name_key(one) == unicode.name_key(other)
    or (occasion == :starting and is_same_name(one, other))
}

// `seat` is a place in the turn order, counted from 0.
pub type BadSeats =
  | wrong_count
  | nobody_human
  | blank_name(seat: Int)
  | untrimmed_name(seat: Int)
  | direction_control(seat: Int)
  | piled_accents(seat: Int)
  | long_name(Text)
  | cast_name(Text)
  | shared_name(Text)
  | you_in_company

// The rule as a player is told it.
spec fn are_good(seats: [Seat], occasion: Occasion) -> Bool {
  people = seats.count(seat => seat is :person(_))
  2 <= seats.size <= 4
    and people >= 1
    and (every seat in seats {
      if seat is :person(name) {
        is_good_name(name, occasion) and (people == 1 or not clash(name, "You", occasion))
      }
    })
    and (every later, seat in seats {
      every other in seats[..later] { not clash(seat.called(), other.called(), occasion) }
    })
}

spec fn is_good_name(name: Str, occasion: Occasion) -> Bool {
  unicode.trim(name) == name
    and 1 <= unicode.grapheme_count(name) <= 12
    and (occasion == :loading
      or not (looks_blank(name) or has_direction_control(name) or has_too_many_accents(name)))
    and every who in Character.all {
      not clash(name, who.called, occasion) and not clash(name, who.full_name, occasion)
    }
}

// The seats of a season, in turn order.
pub type Seats { pub readonly all: List<Seat> }
  claim are_good(@all, :loading)

// Fails with a BadSeats.
pub fn Seats.new(seats: [Seat], occasion: Occasion = :starting) -> Seats {
  claim succeeds == are_good(seats, occasion)
  claim if succeeds { result.all == seats }

  if seats.size < fewest_seats or seats.size > most_seats { fail BadSeats.wrong_count }
  people = seats.count(seat => seat is :person(_))
  if people == 0 { fail BadSeats.nobody_human }
  for position, seat in seats {
    if seat is :person(name) {
      check_name(name, position, occasion)
      if people > 1 and clash(name, "You", occasion) { fail BadSeats.you_in_company }
    }

    if seats[..position].first_where(other => clash(seat.called(), other.called(), occasion))
        is some(first) {
      fail BadSeats.shared_name(first.called())
    }
  }

  Seats { all: seats }
}

pub fn Seats.usual() -> Seats {
  Seats(usual_seats) catch _ { panic("the usual seats are bad") }
}

pub fn Seats.count(self) -> WriterCount { @all.size }

pub fn Seats.writers(self) -> List<Writer> { first_writers(@count()) }

pub fn Seats.name_of(self, writer: Writer) -> Str { @all[writer].called() }

// This is none if there are two or more people.
pub fn Seats.lone_person(self) -> Writer? {
  if @all.count(seat => seat is :person(_)) > 1 { return none }
  Writer(try @all.find_where(seat => seat is :person(_)))
}

// This is none if a person sits there.
pub fn Seats.rival_at(self, writer: Writer) -> Rival? {
  :rival(rival) = @all[writer] else return none
  rival
}

fn check_name(name: Str, seat: Int, occasion: Occasion) {
  claim succeeds == is_good_name(name, occasion)

  // These come first, since a refusal that quoted such a name couldn't be read either.
  if occasion == :starting {
    if looks_blank(name) { fail BadSeats.blank_name(seat) }
    if has_direction_control(name) { fail BadSeats.direction_control(seat) }
    if has_too_many_accents(name) { fail BadSeats.piled_accents(seat) }
  }

  // A character is what a reader would count as one, however it's encoded.
  length = unicode.grapheme_count(name)
  if length == 0 { fail BadSeats.blank_name(seat) }
  if unicode.trim(name) != name { fail BadSeats.untrimmed_name(seat) }
  if length > longest_name { fail BadSeats.long_name(name) }
  if Character.all.any(
    who => clash(name, who.called, occasion) or clash(name, who.full_name, occasion)
  ) {
    fail BadSeats.cast_name(name)
  }
}
