// Starts a season. It asks who's writing, and then whether to replace any that's saved.
import widgets/dialog
import ../rules/seats { Seats }
import ../state/save
import ./seating { SeatingDialog }

data Warning { title: Str, detail: Str, decline: Str }

const unloadable = Warning {
  title: "Replace the saved season?",
  detail: "It can’t be loaded, perhaps because the game has changed. A new one will erase it.",
  decline: "Keep it",
}

const finished = Warning {
  title: "Tape over this season?",
  detail: "Its recaps and ratings will be lost, so copy any recap that you want to keep.",
  decline: "Keep reading",
}

const unfinished = Warning {
  title: "Cancel this season?",
  detail: "Its storylines and ratings will be lost. It will all have been a dream.",
  decline: "Keep playing",
}

var is_seating = false

pub fn offer_seats() { @is_seating = true }

pub view NewSeason() {
  if @is_seating {
    <SeatingDialog
      offered={save.last_seats()}
      on.start={start_season(value)}
      on.close={@is_seating = false}
    />
  }
}

action start_season(chosen: Seats) {
  skip if running

  @is_seating = false
  warning = match save.contents {
    :nothing => return save.start_first_season(chosen)
    :unloadable => unloadable
    :season(playback) => if playback.season.is_over() { finished } else { unfinished }
  }

  if await dialog.confirm(
    warning.title,
    detail: warning.detail,
    accept: "Start a new one",
    decline: warning.decline,
    is_destructive: true,
  ) {
    save.replace_season(chosen)
  }
}
