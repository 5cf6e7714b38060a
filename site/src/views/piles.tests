import test_tabs { BrowserTab, becomes_true, css, role, wait }
import ../bounds { above, edges_of, is_within, window_height }
import ../helpers { click_each, open_season, open_tape, pass_first_turn }
import ../rules/episode { Move }
import ../rules/season { Season }
import ../rules/seats { Seats, people, sal, you }
import ../sample_seasons { rewound, tape_through }
import ../state/tape { Tape }

with test_tabs

fn count_in_view(tab: BrowserTab) -> Int {
  desk = tab.bounding_box(css(".desk"))
  tab.bounding_boxes(css(".outcast")).count(box => is_within(box, above(desk)))
}

test "five discarded characters can be seen and clicked on a laptop, and are counted" {
  tab = open_tape(rewound(tape_through(3, deal: 1001), you, :drawing, act: 2))
  expect tab.is_visible("Draw from the deck")
  tab.resize(1280, 800)
  names: List<Text> = ["Rex", "Thorne", "Dante", "Brick", "Crystal"]
  expect tab.texts(css(".outcast strong")) == names
  expect tab.count(css(".outcast:first-child .tag")) == 6
  expect count_in_view(tab) == 5 and tab.is_visible("5 discarded characters")

  top = tab.bounding_box(css(".deck")).y
  for name in names {
    tab.click("Recast {name}")
    expect tab.is_visible(role(:dialog, "Recast {name}"))
    tab.click("Never mind")
    expect tab.bounding_box(css(".deck")).y == top
  }
}

// Each of these is a deal, an episode and an act, in which you draw with six or more in the
// discards. In the first three, one has eight facts, which is the most that anyone can.
const crowds: List<(Int, Int, Int)> = [(818, 3, 4), (1449, 3, 4), (2712, 2, 4), (2484, 1, 6)]

test "any six discarded characters fit on a laptop, with all of their facts" {
  set_time_limit(2m)
  (deal, episode, act) = each(crowds)
  tab = open_tape(rewound(tape_through(episode, deal: deal), you, :drawing, act: act))
  expect tab.is_visible("Draw from the deck")
  tab.resize(1280, 800)
  expect count_in_view(tab) >= 6

  // There would still be room if all six were as tall as the tallest.
  rows = tab.bounding_boxes(css(".outcast"))
  gap = rows[1].y - rows[0].y - rows[0].height
  room = tab.bounding_box(css(".desk")).y - rows[0].y
  expect rows.all(row => 6.0 * row.height + 5.0 * gap <= room)

  for position, row in rows {
    tags = tab.bounding_boxes(css(".outcast:nth-child({position + 1}) .tag"))
    expect tags.all(tag => is_within(tag, edges_of(row)))
  }

  expect not tab.overflows_horizontally(css(".outcast"))
}

test "six discarded characters fit on a laptop while four people pass it round" {
  seats = people(["Bartholomew", "Maximilianus", "Wilhelmina M", "WWWWWWWWWWWW"])
  var season = Season(3, Seats(seats)), moves = List<Move>()
  while season.current.discarded_characters.size < 6 {
    for move in [Move.draw, Move.discard(season.current.hand(season.current.writer())[0])] {
      season.play(move)
      moves.push(move)
    }
  }

  tab = open_tape(Tape { seed: 3, seats, episodes: [moves] })
  tab.resize(1280, 800)
  expect count_in_view(tab) == 6
  tab.click("I'm Maximilianus")
  expect count_in_view(tab) == 6
}

test "at any size, the count of discarded characters is in view when it's time to draw" {
  set_time_limit(2m)
  (width, height) = each((1700, 900), (1366, 650), (844, 390), (360, 700))
  tab = open_tape(rewound(tape_through(1, deal: 2484), sal, :writing, act: 5))
  tab.resize(width, height)
  expect becomes_true(1m, () => tab.is_visible("Draw from the deck"))
  wait(1s)
  expect tab.count(css(".outcast")) == 10
  count = tab.bounding_box(css(".outcasts h2", text: "10 discarded characters"))
  expect is_within(count, window_height(height))
  expect not count.overlaps(tab.bounding_box(css(".desk")))
}

test "the count follows the discards" {
  tab = open_season()
  expect tab.is_visible("1 discarded character")
  click_each(tab, ["Recast Odile", "Odile is dead", "Recast and take"])
  expect tab.is_visible("0 discarded characters")
    and tab.is_visible("Nobody is waiting by the phone.")
}

test "the top discarded event can be drawn in place of the deck's card" {
  tab = open_season()
  pass_first_turn(tab)
  tab.click("Take Secret Baby")
  expect tab.texts(css(".hand strong")).has("Secret Baby")
  expect tab.is_disabled("Take Flashback") and tab.is_disabled("Take the top card of the deck")
}

test "a double click on the deck draws one card" {
  tab = open_season()
  tab.double_click("Take the top card of the deck")
  expect tab.count(css(".hand li")) == 10 and tab.texts(css(".deck small")) == ["47 cards"]
}

test "a character that you discard holds a grudge" {
  tab = open_season()
  click_each(tab, ["Draw from the deck", "Skip to discard", "Discard Thorne Sterling"])
  expect tab.texts(css(".outcast:last-child .tag")) == ["Wed to Vivica", "Secret", "Grudge"]
}
