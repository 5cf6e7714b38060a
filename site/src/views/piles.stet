// The places that a card can be drawn from.
import ../art/emblems { FactTags }
import ../art/portrait { Portrait }
import ../rules/cast { Character }
import ../state/device
import ../state/game
import ../state/turn
import ./card_faces { EventFace }
import ./recasting { RecastDialog }

pub view Piles() {
  live can_draw = device.your_step == :drawing
  live outcasts = game.current.discarded_characters

  <section class="piles" id="piles">
    <div>
      <h2 class="kicker">"Deck"</h2>
      <button
        class="plain pile deck"
        aria-label="Take the top card of the deck"
        disabled={not @can_draw}
        on.click={game.play(:draw)}
      >
        <span class="logo">"Soap Opera Rummy"</span>
        <small>{game.current.deck.size.with_noun("card", "cards")}</small>
      </button>
    </div>
    <div>
      <h2 class="kicker">"Discards"</h2>
      if game.current.discarded_events.last() is some(top) {
        <button
          class="plain pile"
          aria-label="Take {top.title}"
          disabled={not @can_draw}
          on.click={game.play(:take_event)}
        >
          <EventFace card={top}/>
        </button>
      } else {
        <p class="pile vacant">"No events here"</p>
      }
    </div>
    <div class="outcasts">
      <h2 class="kicker">
        {@outcasts.size.with_noun("discarded character", "discarded characters")}
      </h2>
      <div>
        for who in @outcasts { <Outcast who={who}/> }
      </div>
      if @outcasts.is_empty() { <p>"Nobody is waiting by the phone."</p> }
    </div>
    if turn.choices.recasting is some(who) { <RecastDialog who={who}/> }
  </section>
}

view Outcast(who: Character) {
  live likeness = game.bible.likeness(who)

  <button
    class="plain outcast"
    aria-label="Recast {who.called}"
    disabled={device.your_step != :drawing}
    on.click={turn.consider_recasting(who)}
  >
    <Portrait likeness={@likeness}/>
    <span><strong>{who.called}</strong> <FactTags likeness={@likeness}/></span>
  </button>
}
