// The television shows the bible's entries one at a time, a little behind the game.
import ./game
import ./save
import ./organ

const time_on_screen = 3.5s

// How many entries have been shown. A page that's reloaded doesn't show the old ones again.
var reached = game.bible.history.size

live shown = @reached.clamp(game.current.board.first_entry, game.bible.history.size)

// This is none while the titles are on.
pub live on_screen = if @shown > game.current.board.first_entry { some(@shown - 1) } else { none }
live has_more = @shown < game.bible.history.size
pub live is_busy = @has_more or show_next.running

task roll {
  run while @has_more and not show_next.running

  show_next()
}

action show_next() {
  skip if running

  organ.accompany(game.bible.history[@shown].beat)
  @reached = @shown + 1
  await sleep(time_on_screen)
}

// A new season has a shorter history than the one that was being shown.
task rewind {
  run while @reached > game.bible.history.size

  catch_up()
}

// The scenes that come back after a crash are old ones too.
task skip_recovered {
  await save.recover()
  catch_up()
}

pub fn catch_up() {
  @reached = game.bible.history.size
  show_next.stop()
}
