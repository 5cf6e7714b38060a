// The season's save in the browser: what counts as one, and every way that it's written.
import storage
import ../rules/episode { Move }
import ../rules/seats { Seat, Seats }
import ./tape { Playback, Tape }

// Only this area outlasts a killed browser. What a crash took comes back a moment after the page
// opens, in place of anything that has been played meanwhile.
live slot = storage.slot("season", Tape {}, area: :unsent)

// Earlier versions saved here. It's never written, and is played only until something else is
// saved.
live older_slot = storage.slot("season", Tape {})

pub live recorded = if @slot.found is none and not @slot.is_unreadable {
  @older_slot.value
} else {
  @slot.value
}

// A save that can't be loaded is still a save, and isn't replaced without asking.
pub type Contents = nothing | unloadable | season(Playback)

pub live contents: Contents = match take @recorded.play_back() {
  some(playback) => :season(playback)
  none if @slot.is_unreadable or @older_slot.is_unreadable or not @recorded.is_blank() =>
    :unloadable
  none => :nothing
}

// Waits until whatever a crash took has come back. Storage answers no call for a file before then.
pub fn recover() {
  _ = await Storage.get_file("season")
  @slot.read_again()
}

// The seats that a new season starts from.
pub fn last_seats() -> List<Seat> { (Seats.restore(@recorded.seats) else Seats.usual()).all }

// Does nothing if there's a save, even one that another tab has only just made.
pub fn start_first_season(chosen: Seats) {
  if @contents is :nothing { _ = write_unless_changed(new_tape(chosen)) }
}

// You've agreed to lose the save, so this is the one write that goes ahead even if another tab has
// just changed it.
pub fn replace_season(chosen: Seats) { @slot.set(new_tape(chosen)) }

fn new_tape(chosen: Seats) -> Tape {
  Tape { seed: Random.below(1_000_000_000), seats: chosen.all, episodes: [[]] }
}

// Returns false, and saves nothing, if another tab has moved first.
pub fn add_move(move: Move) -> Bool {
  var next = copy @recorded
  next.episodes[next.episodes.size - 1].push(move)
  write_unless_changed(next)
}

pub fn add_episode() {
  _ = write_unless_changed(Tape { ..@recorded, episodes: @recorded.episodes + [List<Move>()] })
}

// Returns false if the save has changed since this tab last heard of it.
fn write_unless_changed(next: Tape) -> Bool {
  seen = @slot.value
  @slot.change(it => {
    if it != seen { return false }
    it = copy next
    true
  })
}
