import test_tabs { css }
import ../helpers { click_each, open_season }

with test_tabs

// The room that the masthead may take from the table, in a window this wide.
table height_allowed(width: Int) -> F64 {
  0..=327   => 83.0  // The title, the clock and the buttons have a line each.
  328..=601 => 66.0  // The title and the clock share a line.
  602..=700 => 40.0  // Everything is on one line, in a phone's smaller type.
  else      => 48.0  // Everything is on one line.
}

test "Who's who is beside How to play, and the buttons never take another line" {
  set_time_limit(2m)
  tab = open_season()
  for width in [280, 320, 328, 340, 360, 390, 568, 602, 640, 667, 705, 710, 740, 821, 844, 1280] {
    tab.resize(width, 800)
    expect tab.bounding_box(css(".masthead")).height <= height_allowed(width)
    expect not tab.overflows_horizontally(css(".masthead")) and tab.is_enabled("Organ")
    (help, list) = (tab.bounding_box("How to play"), tab.bounding_box("Who's who"))
    expect list.y == help.y and (list.x - help.x - help.width).abs() < 1.0
  }
}

test "the organ is off until you ask for it, and then stays on" {
  tab = open_season()
  expect tab.attribute("Organ", "aria-pressed") == "false"
  tab.click("Organ")
  tab.reload()
  click_each(tab, [
    "Draw from the deck",
    "Extend Rex’s storyline",
    "Play Alien Abduction",
    "Air it",
  ])
  expect tab.attribute("Organ", "aria-pressed") == "true"
    and tab.texts(css(".caption b")) == ["Alien Abduction!"]
}
