// These fit four of the widest names on a laptop, and on a phone held either way.
import test_tabs { BrowserTab, css, wait }
import ../bounds { Bounds, above, edges_of, is_within, window_of }
import ../helpers { open_tape, store_tape }
import ../rules/seats { Writer, people, widest_names }
import ../sample_seasons { rewound, tape_through }

with test_tabs

const windows: List<(Int, Int)> = [(1280, 800), (360, 640), (844, 390), (568, 320)]

fn expect_no_overflow(tab: BrowserTab, selectors: [Str]) {
  for selector in selectors {
    expect tab.count(css(selector)) > 0 and not tab.overflows_horizontally(css(selector))
  }
}

test "the table holds the names, and the next person's button is in view" {
  set_time_limit(2m)
  (width, height) = each(windows)
  next: Writer = 2
  tab = open_tape(rewound(tape_through(4, seats: people(widest_names)), next, :drawing, act: 2))
  tab.resize(width, height)
  wait(1s)
  expect tab.texts(css(".prompt")) == ["Pass to {widest_names[next]}"]
  expect_no_overflow(tab, ["html", ".scoreboard li", ".storyline", ".worth", ".bar", ".prompt"])
  for box in tab.bounding_boxes(css(".prompt, .desk button")) {
    expect is_within(box, window_of(width, height))
  }
}

test "on a laptop, every score stays above the desk, whatever the television and the reports say" {
  set_time_limit(3m)
  writers = each(3, 4)
  full = tape_through(3, deal: 1001, seats: people(widest_names[..writers]))
  tab = open_tape(full)
  tab.resize(1280, 800)
  var tape = copy full
  while tape.episodes[2].pop() is not none {
    store_tape(tab, tape)
    room = Bounds { ..window_of(1280, 800), bottom: tab.bounding_box(css(".desk")).y }
    expect is_within(tab.bounding_box(css(".scoreboard")), room)
  }
}

test "the standings and the award hold the names" {
  set_time_limit(2m)
  (width, height) = each(windows)
  tab = open_tape(tape_through(4, seats: people(widest_names)))
  tab.click("Read the recap")
  tab.resize(width, height)
  wait(1s)
  expect_no_overflow(tab, ["html", ".award", "td", "[role=tablist]"])
  room = Bounds { right: edges_of(tab.bounding_box(css("aside"))).right + 1.0 }
  cells = tab.bounding_boxes(css("td"))
  expect cells.size == 24 and cells.all(cell => is_within(cell, room))
}

test "a seat keeps its color on the scoreboard, its storylines and the standings" {
  tab = open_tape(tape_through(4, seats: people(widest_names)))
  expect tab.count(css(".storyline[data-writer]")) >= 2
  for seat, name in widest_names {
    expect tab.texts(css(".scoreboard [data-writer='{seat}'] strong")) == [name]
    expect tab.texts(css(".storyline[data-writer='{seat}'] .owner")).all(owner => owner == name)
  }

  tab.click("Read the recap")
  for seat, name in widest_names { expect tab.texts(css("td [data-writer='{seat}']")) == [name] }
}
