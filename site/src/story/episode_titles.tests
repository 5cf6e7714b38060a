import ../rules/cast { Character }
import ../sample_seasons { played_out }

fn namesake_among(events: [Event], used: [Event]) -> Event? {
  scenes = events.map(event => Scene { event, lead: :rex })
  namesake(scenes, used.map(event => "{form_of(event)}"))?.event
}

test "a title comes from the best scene with a fresh form, and the earliest on a tie" {
  events: List<Event> = [:amnesia, :witness, :resurrection, :awakening]
  expect namesake_among(events, []) == :resurrection
  expect namesake_among(events, [:resurrection]) == :witness
  expect namesake_among(events, [:resurrection, :arrest]) == :awakening
  expect namesake_among(events, [:resurrection, :arrest, :staircase]) == :amnesia
}

test "with no fresh form left, a title comes from the best scene of all" {
  expect namesake_among([:amnesia, :witness, :washed_ashore], [:amnesia, :arrest]) == :witness
}

// A title as a reader compares it with another, without its name.
fn without_names(title: Str) -> Text {
  var form: Text = title
  for who in Character.all { form = form.replace(who.called, "") }
  form
}

test "no season that the rivals write repeats a title's form" {
  season = played_out(each(0..20))
  titles = season.episodes().map(aired => title_of(aired.board, season.before(aired)))
  expect Set.of(titles.map(title => without_names(title))).size == 3
}
