// These go through the table as someone would who can see it, but has only a keyboard.
import test_tabs { css, role, wait }
import ../helpers { open_season, pass_first_turn }

with test_tabs

test "a scene on the table tells its story to the keyboard" {
  tab = open_season()
  pass_first_turn(tab)
  tab.focus("New season")
  tab.press("tab")
  wait(1s)
  expect tab.texts(role(:tooltip))
    == ["Faith weds Rex in a small, private ceremony for nine hundred enemies."]
}
