// The bar along the top of a season.
import icons { Icon }
import ../rules/episode { acts }
import ../state/game
import ../state/organ
import ./help { HelpButton }
import ./new_season { offer_seats }
import ./whos_who { WhosWhoButton }

pub view Masthead() {
  live episode_count = game.playback.season.episode_count()

  <header class="masthead">
    <h1 class="logo">"Soap Opera Rummy"</h1>
    <p class="clock">
      "Episode {game.current.number} of {@episode_count} · Act {game.current.act()} of {acts}"
    </p>
    <div class="row">
      <button class="ghost small" aria-pressed={organ.is_on} on.click={organ.toggle()}>
        <Icon name={if organ.is_on { icons.volume_2 } else { icons.volume_x }}/>
        <span class="organ">"Organ"</span>
      </button>
      <HelpButton class="ghost small"/>
      <WhosWhoButton class="ghost small"/>
      <button class="ghost small" on.click={offer_seats()}>"New season"</button>
    </div>
  </header>
}
