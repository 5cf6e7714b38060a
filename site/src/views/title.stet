// The opening credits.
import ../art/portrait { Portrait }
import ../rules/bible { Bible }
import ../rules/cast { Character }
import ./help { HelpButton }
import ./new_season { offer_seats }

pub view TitleScreen() {
  live pilot = Bible()

  <main class="title">
    <p class="kicker">"Weekdays at two, from Port Regret"</p>
    <h1 class="logo">"Soap Opera Rummy"</h1>
    <p class="pitch">
      "Meld weddings, comas and evil twins into storylines. Steal your rivals’ ratings. "
      "Bring back the dead with a different face. Just don’t break continuity."
    </p>
    <div class="row">
      <button class="primary large" on.click={offer_seats()}>"Start the season"</button>
      <HelpButton class="large"/>
    </div>
    <ul aria-label="Starring">
      for who in Character.all {
        <li>
          <Portrait likeness={@pilot.likeness(who)}/>
          <strong>{who.full_name}</strong>
          <small>{who.role}</small>
        </li>
      }
    </ul>
  </main>
}
