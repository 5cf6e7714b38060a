// The places that a card can be drawn from.
import ../state/game
import ./card_faces { EventFace }

pub view Piles() {
  live can_draw = game.your_step == :drawing

  <section class="piles" id="piles">
    <div>
      <h2 class="kicker">"Deck"</h2>
      <button
        class="plain pile deck"
        aria-label="Take the top card of the deck"
        disabled={not @can_draw}
        on.click={game.play(:draw)}
      >
        <span class="logo">"Soap Opera Rummy"</span>
        <small>{game.current.deck.size.with_noun("card", "cards")}</small>
      </button>
    </div>
    <div>
      <h2 class="kicker">"Discards"</h2>
      if game.current.discarded_events.last() is some(top) {
        <button
          class="plain pile"
          aria-label="Take {top.title}"
          disabled={not @can_draw}
          on.click={game.play(:take_event)}
        >
          <EventFace card={top}/>
        </button>
      } else {
        <p class="pile vacant">"No events here"</p>
      }
    </div>
  </section>
}
