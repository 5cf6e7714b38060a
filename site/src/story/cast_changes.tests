import ./scripts { events_told_by }

test "no way of naming who's left behind tells an event of its own" {
  for script in widowings + heartbreaks {
    expect script.contains("$survivor") and events_told_by(script).is_empty()
  }
}
