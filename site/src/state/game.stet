// The season that's being played, which is saved after every move.
import ../rules/episode { Move }
import ../rules/season { Season }
import ../rules/seats { Seats }
import ./save
import ./tape { Playback }

pub live has_season = save.contents is :season(_)

// With no season, this is a stand-in that the page never shows.
pub live playback = if save.contents is :season(loaded) {
  loaded
} else {
  Playback { season: Season(0, Seats.usual()) }
}

pub live seats = @playback.season.seats
pub live current = @playback.season.current
pub live bible = @current.board.bible

// The rival whose turn it is, if it's a rival's.
pub live rival = if @current.step == :over { none } else { @seats.rival_at(@current.writer()) }
pub live is_rivals_turn = @rival is not none

// If another tab has moved first, this move was chosen for a position that has gone. It's then
// dropped, and the result is false.
pub fn play(move: Move) -> ignorable Bool {
  // A tape with a refused move on it can't be loaded, so one must never be saved.
  var trial = copy @current
  trial.play(move) catch _ { panic("the page offered a move that the rules refuse") }
  save.add_move(move)
}

pub fn start_next_episode() {
  if @current.step == :over and not @playback.season.is_over() { save.add_episode() }
}
