// The bar along the top of a season.
import icons { Icon }
import widgets/dialog
import ../rules/episode { acts }
import ../rules/season { episode_count }
import ../state/game
import ../state/organ
import ./help { HelpButton }

pub view Masthead() {
  <header class="masthead">
    <h1 class="logo">"Soap Opera Rummy"</h1>
    <p class="clock">
      "Episode {game.current.number} of {episode_count} · Act {game.current.act()} of {acts}"
    </p>
    <div class="row">
      <button class="ghost small" aria-pressed={organ.is_on} on.click={organ.toggle()}>
        <Icon name={if organ.is_on { icons.volume_2 } else { icons.volume_x }}/>
        "Organ"
      </button>
      <HelpButton class="ghost small"/>
      <button class="ghost small" on.click={await abandon_season()}>"New season"</button>
    </div>
  </header>
}

fn abandon_season() {
  if await dialog.confirm(
    "Cancel this season?",
    detail: "Its storylines and ratings will be lost. It will all have been a dream.",
    accept: "Start a new one",
    decline: "Keep playing",
    is_destructive: true,
  ) {
    game.start_season()
  }
}
