// These go through the table as someone would who can see it, but has only a keyboard.
import test_tabs { BrowserTab, css, wait }
import ../bounds { above, is_within }
import ../helpers { click_each, open_season, open_tape, pass_first_turn }
import ../rules/episode { Step }
import ../rules/seats { you }
import ../sample_seasons { rewound, tape_of_whims, tape_through }
import ../state/tape { Tape }
import ../story/scripts { events_told_by }

with test_tabs

test "a scene on the table tells its story to the keyboard" {
  tab = open_season()
  pass_first_turn(tab)
  tab.focus("New season")
  tab.press("tab")
  wait(1s)
  expect tab.texts(css(".scene-story"))
    == ["Faith weds Rex in a small, private ceremony for nine hundred enemies."]
}

// Presses Tab until it has been all the way round the page, and calls `visit` at each stop.
fn tab_round(tab: BrowserTab, visit: fn()) {
  tab.focus("Organ")
  for _ in 0..100 {
    tab.press("tab")
    if tab.is_focused("Organ") { return }
    if tab.count(css(":focus")) > 0 { visit() }
  }

  panic("Tab never came back round")
}

test "Tab stops at every scene that the pointer can rest on" {
  set_time_limit(5m)
  tape = tape_of_whims(each(1, 2))
  step = each(Step.all)
  tab = open_tape(if step == :over { tape } else { rewound(tape, you, step) })
  expect tab.count(css(".scene")) > 0

  var stops = 0
  tab_round(tab, () => { stops += tab.count(css(".scene:focus")) })

  // A storyline that you can extend is one button, which covers its scenes.
  expect stops == tab.count(css(".scene:not(.storyline:has(.choose) *)"))
}

// This has five storylines on the table and four characters in the discards.
fn crowded_table() -> Tape { rewound(tape_through(1), you, :drawing, act: 4) }

test "a discarded character who's behind the desk comes into view with the focus" {
  tab = open_tape(crowded_table())
  tab.resize(1366, 650)
  tab.focus("Recast Vivica")
  tab.press("tab")
  expect tab.is_focused("Recast Dante")
  expect not tab.bounding_box("Recast Dante").overlaps(tab.bounding_box(css(".desk")))
}

test "whatever has the focus on the table is clear of the desk, and a scene still tells its story" {
  set_time_limit(5m)
  (width, height) = each((1366, 650), (1700, 900), (390, 700))
  tab = open_tape(crowded_table())
  tab.resize(width, height)
  if each(false, true) { tab.click("Draw from the deck") }
  expect_focus_clear_of_the_desk(tab)
}

test "the focus is clear of the desk while you discard on a phone on its side" {
  set_time_limit(5m)
  tab = open_tape(crowded_table())
  tab.resize(844, 390)
  click_each(tab, ["Draw from the deck", "Skip to discard"])
  expect_focus_clear_of_the_desk(tab)
}

fn expect_focus_clear_of_the_desk(tab: BrowserTab) {
  tab_round(tab, () => {
    if tab.count(css(".floor :focus")) == 0 { return }
    expect is_within(tab.bounding_box(css(":focus")), above(tab.bounding_box(css(".desk"))))
    if tab.count(css(".scene:focus")) == 1 {
      wait(500ms)
      told = tab.texts(css(".scene-story")).flat_map(events_told_by)
      expect told.map(event => "{event.title}") == tab.texts(css(":focus"))
    }
  })
}
