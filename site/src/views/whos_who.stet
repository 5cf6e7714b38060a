// The cast list, with each character's facts, card and history.
import widgets/dialog
import ../art/emblems { FactTags }
import ../art/portrait { Portrait }
import ../state/device
import ../story/cast_list { Listing }

pub view WhosWhoButton(...button) {
  var is_open = false

  <button ... on.click={@is_open = true}>"Who's who"</button>
  if @is_open { <WhosWho on.close={@is_open = false}/> }
}

view WhosWho(on.close) {
  <dialog.Dialog class="whos-who" aria-label="Who's who" on.close={on.close()}>
    <header>
      <h2>"Who's who in Port Regret"</h2>
      <button class="primary" on.click={on.close()}>"Close"</button>
    </header>
    // The list starts with the focus, so that the arrow keys scroll it.
    <ul class="cast" aria-label="The cast" tabindex="0" autofocus>
      for listing in device.whos_who() key listing.likeness.who { <CastMember listing={listing}/> }
    </ul>
  </dialog.Dialog>
}

view CastMember(listing: Listing) {
  who = listing.likeness.who

  <li class="member" data-who={who.name} data-place={listing.place.name}>
    <Portrait likeness={listing.likeness}/>
    <div class="billing">
      <h3>{who.full_name}</h3>
      <p class="role">{who.role}</p>
      <p class="place">{listing.place.label}</p>
    </div>
    <FactTags likeness={listing.likeness}/>
    if listing.biography.is_empty() {
      <p class="uneventful">"Nothing has happened to {who.called} yet."</p>
    } else {
      <details>
        <summary>"{who.called}’s history"</summary>
        <ol>
          for position, line in listing.biography key position { <li>{line}</li> }
        </ol>
      </details>
    }
  </li>
}
