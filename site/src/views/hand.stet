// Your cards.
import ../state/game
import ./card_faces { CardFace }

pub view Hand() {
  <ul class="hand" aria-label="Your hand">
    for position, card in game.current.hand(:you) key position {
      <li>
        <button
          class="plain"
          aria-label="Discard {card.title()}"
          disabled={game.your_step != :writing}
          on.click={game.play(:discard(card))}
        >
          <CardFace card={card}/>
        </button>
      </li>
    }
  </ul>
}
