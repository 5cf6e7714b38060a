// Who sits round the table.
import json { Json }
import unicode
import ./cast { Character }
import ./names {
  has_direction_control, has_too_many_accents, is_same_name, is_spelled_alike, looks_blank,
}

pub const fewest_seats = 2
pub const most_seats = 4
pub const longest_name = 12

// A writer is known by their seat's place in the turn order.
pub type Writer = Int where 0 <= it < most_seats
pub type WriterCount = Int where fewest_seats <= it <= most_seats

pub fn first_writers(count: WriterCount) -> List<Writer> {
  List.filled_by(count, seat => Writer(seat))
}

pub table Rival | called: Str {
  marge         | "Marge"
  sal           | "Sal"
  bev           | "Bev"
}

pub Rival is Json

pub type Seat = person(Text) | rival(Rival)

pub Seat is Json

// These are part of the save's format, since a save that has no seats loads with them.
pub const usual_seats: List<Seat> = [:person("You"), :rival(:marge), :rival(:sal)]

pub fn Seat.called(self) -> Str {
  match self {
    :person(name) => name
    :rival(rival) => rival.called
  }
}

// `seat` is a place in the turn order, counted from 0.
pub type BadSeats =
  | wrong_count
  | nobody_human
  | blank_name(seat: Int)
  | untrimmed_name(seat: Int)
  | direction_control(seat: Int)
  | piled_accents(seat: Int)
  | long_name(Text)
  | cast_name(Text)
  | shared_name(Text)
  | you_in_company

// What every season needs, even one that's loaded from a save.
spec fn are_good(seats: [Seat]) -> Bool {
  2 <= seats.size <= 4
    and seats.count(seat => seat is :person(_)) >= 1
    and (every seat in seats {
      if seat is :person(name) {
        unicode.trim(name) == name and 1 <= unicode.grapheme_count(name) <= 12
      }
    })
    and have_their_own_names(seats, is_spelled_alike)
}

// What only a new season needs as well. A save may have names that break this, and has to load.
spec fn are_easy_to_read(seats: [Seat]) -> Bool {
  (every seat in seats {
    if seat is :person(name) {
      not (looks_blank(name) or has_direction_control(name) or has_too_many_accents(name))
    }
  }) and have_their_own_names(seats, is_same_name)
}

// No name matches another seat's or a cast member's, and only a lone person's matches "You".
spec fn have_their_own_names(seats: [Seat], is_alike: pure fn(Str, Str) -> Bool) -> Bool {
  people = seats.count(seat => seat is :person(_))
  (every seat in seats {
    if seat is :person(name) {
      (people == 1 or not is_alike(name, "You")) and every who in Character.all {
        not is_alike(name, who.called) and not is_alike(name, who.full_name)
      }
    }
  })
    and (every later, seat in seats {
      every other in seats[..later] { not is_alike(seat.called(), other.called()) }
    })
}

// The seats of a season, in turn order. So any that can start one can be restored from its save.
pub type Seats { pub readonly all: List<Seat> }
  claim are_good(@all)

// The seats of a new season. Fails with a BadSeats, which is about the first seat that's wrong.
pub fn Seats.new(seats: [Seat]) -> Seats {
  claim succeeds == (are_good(seats) and are_easy_to_read(seats))
  claim if succeeds { result.all == seats }

  check_numbers(seats)
  for position, seat in seats {
    if seat is :person(name) {
      // This comes first, since a refusal that quoted such a name couldn't be read either.
      check_legible(name, position)
      if not is_trimmed(name) { fail BadSeats.untrimmed_name(position) }
      if not has_good_length(name) { fail BadSeats.long_name(name) }
    }

    check_name_is_free(seats, position, is_same_name)
  }

  Seats { all: seats }
}

// The seats of a saved season, or none if no season could have had them.
pub fn Seats.restore(seats: [Seat]) -> Seats? {
  claim (result is not none) == are_good(seats)
  claim if result is some(restored) { restored.all == seats }

  check_numbers(seats) catch _ { return none }
  for position, seat in seats {
    if seat is :person(name) and not (is_trimmed(name) and has_good_length(name)) { return none }
    check_name_is_free(seats, position, is_spelled_alike) catch _ { return none }
  }

  Seats { all: seats }
}

pub fn Seats.usual() -> Seats {
  Seats(usual_seats) catch _ { panic("the usual seats are bad") }
}

pub fn Seats.count(self) -> WriterCount { @all.size }

pub fn Seats.writers(self) -> List<Writer> { first_writers(@count()) }

pub fn Seats.name_of(self, writer: Writer) -> Str { @all[writer].called() }

// This is none if there are two or more people.
pub fn Seats.lone_person(self) -> Writer? {
  if people_in(@all) > 1 { return none }
  Writer(try @all.find_where(seat => seat is :person(_)))
}

// This is none if a person sits there.
pub fn Seats.rival_at(self, writer: Writer) -> Rival? {
  :rival(rival) = @all[writer] else return none
  rival
}

fn people_in(seats: [Seat]) -> Int { seats.count(seat => seat is :person(_)) }

fn check_numbers(seats: [Seat]) {
  if seats.size < fewest_seats or seats.size > most_seats { fail BadSeats.wrong_count }
  if people_in(seats) == 0 { fail BadSeats.nobody_human }
}

fn check_legible(name: Str, seat: Int) {
  if looks_blank(name) { fail BadSeats.blank_name(seat) }
  if has_direction_control(name) { fail BadSeats.direction_control(seat) }
  if has_too_many_accents(name) { fail BadSeats.piled_accents(seat) }
}

fn is_trimmed(name: Str) -> Bool { unicode.trim(name) == name }

// A character is what a reader would count as one, however it's encoded.
fn has_good_length(name: Str) -> Bool { 1 <= unicode.grapheme_count(name) <= longest_name }

// Fails if this seat's name matches a cast member's, "You" in company, or an earlier seat's.
fn check_name_is_free(seats: [Seat], position: Int, is_alike: pure fn(Str, Str) -> Bool) {
  name = seats[position].called()
  if seats[position] is :person(_) {
    if Character.all.any(who => is_alike(name, who.called) or is_alike(name, who.full_name)) {
      fail BadSeats.cast_name(name)
    }

    if people_in(seats) > 1 and is_alike(name, names.you) { fail BadSeats.you_in_company }
  }

  if seats[..position].first_where(other => is_alike(name, other.called())) is some(first) {
    fail BadSeats.shared_name(first.called())
  }
}
