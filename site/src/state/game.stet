// The season that's being played, which is saved after every move.
import storage
import ../rules/cards { Card }
import ../rules/episode { Move }
import ../rules/privacy { Turn }
import ../rules/season { Season }
import ../rules/seats { Seat, Seats, usual_seats }
import ../story/cast_list { Listing, cast_list }
import ./tape { Playback, Tape }

// Only this area outlasts a killed browser. What a crash took comes back a moment after the page
// opens, in place of anything that has been played meanwhile.
live saved = storage.slot("season", Tape {}, area: :unsent)

// Earlier versions saved here. It's never written, and counts only until something else is saved.
live older = storage.slot("season", Tape {})
live is_older = @saved.found is none and not @saved.is_unreadable

pub live recorded = if @is_older { @older.value } else { @saved.value }
live loaded = @recorded.play_back()

// Waits until whatever a crash took has come back. Storage answers no call for a file before then.
pub fn recover() {
  _ = await Storage.get_file("season")
  @saved.read_again()
}

pub live has_season = @loaded is not none
pub live playback = @loaded else Playback { season: Season(0, Seats.usual()) }
pub live seats = @playback.season.seats
pub live current = @playback.season.current
pub live bible = @current.board.bible

// The rival whose turn it is, if it's a rival's.
pub live rival = if @current.step == :over { none } else { @seats.rival_at(@current.writer()) }
pub live is_rivals_turn = @rival is not none

// The last turn for which someone said that they had the device. It isn't saved or shared, so a
// reload or another tab has to ask again.
var claimed: Turn? = none

pub live awaited = privacy.awaited(@playback.season, @claimed)

// This is none during a rival's turn, while the device is being passed, and once the episode is
// over.
pub live your_step = privacy.open_step(@playback.season, @claimed)

// The only cards that the page may show, or make a hint from.
pub live your_hand: List<Card> = privacy.shown_hand(@playback.season, @claimed)

pub fn whos_who() -> List<Listing> { cast_list(@playback.season, @claimed) }

pub fn take_device() { @claimed = privacy.turn_of(@playback.season) }

// This is true even of a save that can't be loaded.
pub live has_save = @saved.is_unreadable
  or @older.is_unreadable
  or not @recorded.episodes.is_empty()
  or @recorded.seats != usual_seats

// The seats that a new season starts from.
pub fn last_seats() -> List<Seat> { (Seats.restore(@recorded.seats) else Seats.usual()).all }

// Does nothing if there's a save, even one that another tab has only just made.
pub fn start_first_season(chosen: Seats) {
  if not @has_save { _ = save(new_tape(chosen)) }
}

pub fn replace_season(chosen: Seats) { @saved.set(new_tape(chosen)) }

fn new_tape(chosen: Seats) -> Tape {
  Tape { seed: Random.below(1_000_000_000), seats: chosen.all, episodes: [[]] }
}

// If another tab has moved first, this move was chosen for a position that has gone. It's then
// dropped, and the result is false.
pub fn play(move: Move) -> ignorable Bool {
  // A tape with a refused move on it can't be loaded, so one must never be saved.
  var trial = copy @current
  trial.play(move) catch _ { panic("the page offered a move that the rules refuse") }

  var next = copy @recorded
  next.episodes[next.episodes.size - 1].push(move)
  save(next)
}

pub fn start_next_episode() {
  if @current.step != :over or @playback.season.is_over() { return }
  _ = save(Tape { ..@recorded, episodes: @recorded.episodes + [List<Move>()] })
}

fn save(next: Tape) -> Bool {
  seen = @saved.value
  @saved.change(it => {
    if it != seen { return false }
    it = copy next
    true
  })
}
