import ../rules/bible { Bible }
import ../rules/board { solo }
import ../rules/seats { marge, sal, you }
import ../sample_seasons { played_out, positions_of }
import ./cliffhangers { cliffhangers }
import ./episode_titles { title_of }
import ./phrases { statement }
import ./scripts { events_told_by }

test "the recap follows the order of play, and not the order of the storylines" {
  board = Board(Bible(), :rex)
    .with_pitch(you, solo(:rex, [:amnesia]))
    .with_pitch(marge, solo(:raven, [:awakening, :inheritance]))
    .with_pitch(sal, solo(:rex, [:staircase]))
  told = write_recap(board)
    .map(paragraph => paragraph.lines.map(line => "{line.lead_in} {line.text}").join(" "))
  expect told == [
    "As our story opens, Rex is struck by a falling chandelier and forgets everything but how to smolder.",
    "Meanwhile, Raven comes out of her coma just as a visitor is reaching for the plug. Minutes later, Raven inherits forty million dollars, narrowly beating the cat.",
    "Across town, Rex leans on the one balcony everyone was warned about, and lands in a coma.",
  ]
  expect title_of(board, []) == "While Raven Was Sleeping"
  expect cliffhangers(board)
    == ["Did Rex’s finger just move?", "Who is in Raven’s will?", "Why is Chase smiling like that?"]
}

test "an episode with no events still has a title" {
  board = Board(Bible(), :rex)
  expect write_recap(board).is_empty() and title_of(board, []) == "Dead Air"
}

test "each recap of a season tells its own episode's events, and never in the same words" {
  season = played_out(each(0..12))
  for episode in season.episodes() {
    lines = write_recap(episode.board).flat_map(paragraph => paragraph.lines)
    told = lines.filter(line => line.scene is not none).map(line => line.text)
    expect Set.of(told).size == episode.board.played.size
    for position, card in episode.board.played {
      expect told[position] == narrate(episode.board.bible, card.entry)
      expect told[position].starts_with(card.scene.lead.called)
    }
  }
}

test "a reader of any recap can tell who did what, in order" (seed: u32) {
  season = positions_of(seed).last() else panic("no positions")
  for episode in season.episodes() {
    lines = write_recap(episode.board).flat_map(paragraph => paragraph.lines)
    entries = episode.board.bible.history[episode.board.first_entry..]
    expect lines.size == entries.size
    for position, entry in entries {
      text = lines[position].text
      match entry.beat {
        :scene(scene) => {
          expect events_told_by(text) == [scene.event] and text.starts_with(scene.lead.called)
          for who in Character.all {
            is_left_behind = scene.event is :poison | :clifftop | :funeral
              and entry.before.any(fact => fact.is_about(scene.lead) and fact.is_about(who))
            expect text.contains(who.called)
              == (who == scene.lead or who == scene.costar or is_left_behind)
          }
        }
        :cut(who) => expect text.starts_with(who.called) and events_told_by(text).is_empty()
        :recast(who, canceled) => expect text.starts_with(who.called)
          and text.ends_with("never again mentioned that {statement(canceled, who)}.")
      }
    }
  }
}
