// These look for any way that the page gives a hidden card away.
import test_tabs { BrowserTab, css, open_tab, wait }
import ../helpers { click_each, open_season, open_tape, store_tape }
import ../rules/cards { Card }
import ../rules/cast { Character }
import ../rules/episode { Move }
import ../rules/events { Event }
import ../rules/facts { Fact }
import ../rules/season { Season }
import ../rules/seats { Seat, Seats, Writer, people }
import ../sample_seasons { rewound, tape_of_whims, tape_through }
import ../state/tape { Tape }

with test_tabs

const company: List<Seat> = [:person("Ann"), :person("Bob"), :rival(:bev), :person("Cy")]

// Each seed has Rex on the table and Odile in the discards, and deals the rest differently.
fn lookalike_seeds() -> List<Int> {
  List.filled_by(120, seed => seed).filter(seed => {
    episode = Season(seed, Seats(company)).current
    episode.board.on_set() == [Character.rex] and episode.discarded_characters == [Character.odile]
  })
}

test "until the button is pressed, the page is the same whatever is in the hands and the deck" {
  moves: List<Move> = each([], [:draw], [:recast(:odile, Fact { who: :odile, state: :dead })])
  pages = lookalike_seeds().map(seed => {
    tab = open_tape(Tape { seed, seats: company, episodes: [moves] })
    page = (tab.screen(), tab.count(css("*")))
    tab.close()
    page
  })

  expect pages.size >= 3 and pages.all(page => page == pages[0])
}

test "until the button is pressed, Who's who is the same whatever is in the hands and the deck" {
  moves: List<Move> = each([], [:draw], [:recast(:odile, Fact { who: :odile, state: :dead })])
  lists = lookalike_seeds().map(seed => {
    tab = open_tape(Tape { seed, seats: company, episodes: [moves] })
    tab.click("Who's who")
    list = (tab.texts(css(".member")), tab.count(css(".member[data-place=unseen]")))
    tab.close()
    list
  })

  expect lists.size >= 3 and lists[0].0.size == 12 and lists.all(list => list == lists[0])
}

fn listed_hand(tab: BrowserTab) -> List<Text> {
  names = tab.texts(css(".member h3"))
  names[..tab.texts(css(".member .place")).count(place => place == "In your hand")]
}

test "an open Who's who forgets a hand as its turn ends, and doesn't show the next" {
  tab = open_season(seats: people(["Ann", "Bob"]))
  click_each(tab, ["I'm Ann", "Who's who"])
  expect listed_hand(tab) == ["Vivica Sterling", "Thorne Sterling"]

  other = open_tab("/")
  click_each(other, ["I'm Ann", "Draw from the deck", "Skip to discard", "Discard Flashback"])
  click_each(other, ["I'm Bob", "Who's who"])
  expect listed_hand(other) == ["Dr. Brick Mercy", "Sister Faith"]
  expect listed_hand(tab).is_empty() and tab.texts(css(".member h3")).size == 12
}

// The events that haven't been face up in this episode.
fn unseen_events(moves: [Move]) -> List<Event> {
  Event.all.filter(event => not moves.any(move => match move {
    :air(pitch) => pitch.scenes.any(scene => scene.event == event)
    :discard(card) => card == :event(event)
    else => false
  }))
}

fn expect_only(tab: BrowserTab, held: [Card], moves: [Move]) {
  expect tab.count(css(".desk .playing-card")) == held.size
  expect tab.texts(css(".hand strong"))
    == held.map(card => if card is :character(who) { "{who.called}" } else { card.title() })
  tab.click("Who's who")
  expect listed_hand(tab) == held.filter(card => card is :character(_)).map(card => card.title())
  tab.click("Close")

  screen = tab.screen()
  for event in unseen_events(moves) {
    // Amnesia is also the name of a fact, which is public.
    if event != :amnesia {
      expect screen.contains(event.title) == held.has(:event(event))
    }
  }
}

test "at each move of a random episode, a hand shows only between its button and its discard" {
  set_time_limit(3m)
  seed = each(1, 2)
  moves = tape_of_whims(seed, seats: company).episodes[0]
  tab = open_tape(Tape { seed, seats: company, episodes: [[]] })
  var season = Season(seed, Seats(company))
  for count in 0..=moves.size {
    if count > 0 { season.play(moves[count - 1]) }
    tape = Tape { seed, seats: company, episodes: [moves[..count]] }
    store_tape(tab, tape)
    (episode, seat) = (season.current, company[season.current.writer()])
    var held = List<Card>()
    if episode.step != :over and seat is :person(name) {
      if episode.step == :drawing {
        expect_only(tab, [], moves[..count])
        tab.click("I'm {name}")
      }

      held = episode.hand(episode.writer())
    }

    expect_only(tab, held, moves[..count])
  }
}

test "Tab reaches no card while the device is being passed" {
  tab = open_season(seats: company)
  click_each(tab, ["I'm Ann", "Draw from the deck", "Skip to discard"])
  tab.press_in(css(".hand li:last-child button"), "enter")
  tab.press("enter")
  expect tab.is_visible("Pass to Bob")

  var stops = Set<Text>()
  for _ in 0..12 {
    tab.press("tab")
    for stop in tab.texts(css("button:focus")) { stops.add(stop) }
  }

  expect stops.keys().sorted() == ["How to play", "I'm Bob", "New season", "Organ", "Who's who"]
}

test "a double click on a discard doesn't press the button that comes under the pointer" {
  tab = open_season(seats: people(["Ann", "Bob"]))
  tab.resize(844, 390)
  button = tab.bounding_box("I'm Ann")
  click_each(tab, ["I'm Ann", "Draw from the deck", "Skip to discard"])
  wait(1s)

  (x, y) = (button.x + button.width / 2.0, button.y + button.height / 2.0)
  cards = tab.bounding_boxes(css(".hand button"))
  position = cards.find_where(
    card => card.x < x < card.x + card.width and card.y < y < card.y + card.height
  ) else panic("no card is where the button will be")
  target = css(".hand li:nth-child({position + 1}) button")
  tab.point_at(target, x - cards[position].x, y - cards[position].y)
  tab.double_click(target)
  wait(1s)
  expect tab.bounding_box("I'm Bob").overlaps(button) and tab.count(css(".hand")) == 0
  tab.click("I'm Bob")
  expect tab.count(css(".hand li")) == 9
}

test "a double click on the button doesn't spend the draw" {
  tab = open_season(seats: company)
  tab.double_click("I'm Ann")
  expect tab.is_visible("Draw from the deck") and tab.count(css(".hand li")) == 9
}

test "random clicks, keys and reloads never break a shared game" {
  set_time_limit(5m)
  bob: Writer = 1
  tab = open_tape(rewound(tape_through(2, seats: company), bob, :writing, act: 1))
  tab.run_random_steps(60)
  expect not tab.is_visible("Start the season")
}
