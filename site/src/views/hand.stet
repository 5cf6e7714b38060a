// Your cards.
import ../state/game
import ./card_faces { CardFace }

pub view Hand() {
  <ul class="hand" aria-label="Your hand">
    for position, card in game.current.hand(:you) key position {
      <li><CardFace card={card}/></li>
    }
  </ul>
}
