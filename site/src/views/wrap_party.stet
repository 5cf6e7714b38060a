// The screen between episodes, and after the last one.
import widgets/tabs
import ../rules/seats { Writer }
import ../state/game
import ../story/award { verdict }
import ./digest { Digest }
import ./new_season { offer_seats }
import ./standings { Standings }

pub view WrapParty() {
  var reading = game.current.number
  live season = game.playback.season
  live episodes = @season.episodes()

  <main class="wrap-party" tabindex="-1" autofocus>
    <aside>
      if @season.is_over() { <Award winners={@season.leaders()}/> }
      <h2 class="kicker">"Season ratings"</h2>
      <Standings/>
      if @season.is_over() {
        <button class="primary large" on.click={offer_seats()}>"Renew for another season"</button>
      } else {
        <button class="primary large" on.click={game.start_next_episode()}>
          "Roll episode {game.current.number + 1}"
        </button>
        <p class="note">
          "The cards are dealt afresh, but every fact carries over. The dead stay dead, for now."
        </p>
      }
    </aside>
    <div class="reading">
      <tabs.Tabs
        id="recaps"
        aria-label="Recaps"
        items={@episodes.map(aired => aired.number)}
        selected={@reading}
        on.select={@reading = value}
      >
        view label(number) { "Episode {number}" }
      </tabs.Tabs>
      <tabs.Panel id="recaps">
        if @episodes.get(@reading - 1) is some(aired) {
          <Digest key={@reading} aired={aired} earlier={@season.before(aired)}/>
        }
      </tabs.Panel>
    </div>
  </main>
}

const bubbles: List<(Int, Int, Int)> = [
  (58, 44, 9), (78, 22, 13), (112, 14, 7), (132, 34, 12), (154, 16, 5), (42, 20, 5),
]

view Award(winners: List<Writer>) {
  <div class="award">
    <svg viewBox="0 0 200 160" role="img" aria-label="A bar of soap on a golden dish">
      for (x, y, radius) in bubbles key x {
        <circle cx={x} cy={y} r={radius} fill="#fff2" stroke="#ffd9ec"/>
      }
      <rect x="64" y="46" width="72" height="36" rx="14" fill="#ff9ec4"/>
      <path d="M76 56h30" stroke="#fff" stroke-width="4" stroke-linecap="round"/>
      <path d="M92 100h16q-4 24 18 34H74q22 -10 18 -34" fill="#d1923a"/>
      <path d="M40 74h120q-8 32 -60 32t-60 -32" fill="#f3cd7a"/>
      <rect x="62" y="134" width="76" height="20" rx="3" fill="#150812" stroke="#d1923a"/>
      <rect x="84" y="140" width="32" height="8" fill="#f3cd7a"/>
    </svg>
    <h2 class="logo">{verdict(winners.map(writer => "{game.seats.name_of(writer)}"))}</h2>
  </div>
}
