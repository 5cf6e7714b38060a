// These scroll a recap, and watch the column beside it.
import random
import test_tabs { BrowserTab, css, wait }
import ../bounds { is_within, window_height }
import ../helpers { open_tape }
import ../rules/seats { people, table_for, widest_names }
import ../sample_seasons { tape_through }
import ../state/tape { Tape }

with test_tabs

const parts = css("aside :is(.award, tbody tr, button.primary)")

fn open_recap(tape: Tape, width: Int, height: Int) -> BrowserTab {
  tab = open_tape(tape)
  tab.resize(width, height)
  tab.click("Read the recap")
  wait(1s)
  scroll(tab, -5000.0)
  expect tab.bounding_box(css(".masthead")).y == 0.0
  tab
}

fn scroll(tab: BrowserTab, distance: F64) {
  tab.scroll_by(css(".page"), 0.0, distance)
  wait(300ms)
}

// The award, each place and the button are each wholly in view at some point of this scroll.
fn expect_all_seen(tab: BrowserTab, height: Int, distance: F64) {
  var seen = tab.bounding_boxes(parts).map(box => is_within(box, window_height(height)))
  for _ in 0..20 {
    if not seen.has(false) { break }
    scroll(tab, (distance / 20.0).floor())
    for position, box in tab.bounding_boxes(parts) {
      if is_within(box, window_height(height)) { seen[position] = true }
    }
  }

  expect -tab.bounding_box(css(".masthead")).y <= distance and not seen.has(false)
}

test "on a large phone held sideways, a short scroll shows every place and the button" {
  set_time_limit(2m)
  (width, height) = each((932, 430), (1024, 500))
  tab = open_recap(tape_through(4, seats: table_for(4).all), width, height)
  expect tab.count(parts) == 6 and tab.is_visible("Renew for another season")
  expect_all_seen(tab, height, 600.0)
}

test "on a laptop, the award, the standings and the button stay in view to the recap's end" {
  set_time_limit(2m)
  tab = open_recap(tape_through(4, seats: table_for(4).all), 1280, 800)
  for _ in 0..4 {
    scroll(tab, 300.0)
    expect tab.bounding_box(css(".award")).y == 16.0
    expect tab.bounding_boxes(parts).all(box => is_within(box, window_height(800)))
  }

  expect is_within(tab.bounding_box("Copy this recap"), window_height(800))
}

fn column_height(tab: BrowserTab) -> F64 {
  [first, .., last] = tab.bounding_boxes(css("aside > *")) else panic("the column is empty")
  last.y + last.height - first.y
}

test "in any window, scrolling by the column's height shows all of it, or else it stays put" {
  set_time_limit(5m)
  (is_finale, spare) = (each(true, false), each(-250, -100, -10, 35, 200))
  var rng = random.new(spare + (if is_finale { 1 } else { 0 }) + 250)
  writers = 2 + rng.below(3)
  seats = if rng.below(2) == 0 { table_for(writers).all } else { people(widest_names[..writers]) }
  episodes = if not is_finale { 1 + rng.below(2) } else if writers == 3 { 3 } else { 4 }
  tape = tape_through(episodes, seats: seats)
  for width in [360 + rng.below(541), 901 + rng.below(799)] {
    tab = open_recap(tape, width, 800)
    column = column_height(tab)
    height = (column.to_int_clamped(0, 2000) + spare).clamp(280, 2000)
    tab.resize(width, height)
    wait(1s)
    expect_all_seen(tab, height, column)
    if width > 900 and spare > 32 {
      scroll(tab, 100.0)
      before = tab.bounding_boxes(parts)
      scroll(tab, 5000.0)
      expect tab.bounding_boxes(parts).all(box => is_within(box, window_height(height)))
      if spare > 48 { expect tab.bounding_boxes(parts) == before }
    }

    tab.close()
  }
}
