// Your cards. A click puts one in your draft or discards it, depending on the step.
import ../rules/cards { Card }
import ../state/device
import ../state/game
import ../state/turn
import ./card_faces { CardFace }

pub view Hand() {
  <ul
    class="hand"
    class.drafting={turn.choices.draft is not none}
    class.discarding={turn.step == :discarding}
    aria-label="Your hand"
  >
    for position, card in device.your_hand key position {
      <li><HeldCard position={position} card={card}/></li>
    }
  </ul>
}

view HeldCard(position: Int, card: Card) {
  live draft = turn.choices.draft
  live order = @draft?.picks.find_where(pick => pick.position == position)
  live is_lead = card is :character(who) and @draft?.lead == who
  live is_picked = @is_lead or @order is not none
  live is_new = turn.step == :writing and game.playback.drawn == position

  <button
    class="plain"
    class.inviting={not @is_picked and is_worth_picking(card)}
    aria-label="{if turn.step == :discarding { "Discard" } else { "Play" }} {card.title()}"
    aria-describedby="card-{position}"
    aria-pressed={@is_picked}
    disabled={turn.step != :writing and turn.step != :discarding}
    on.click={use_card(position, card)}
  >
    <span id="card-{position}"><CardFace card={card}/></span>
    if @is_lead {
      <span class="flag">"Lead"</span>
    } else if @order is some(order) {
      <span class="flag">"Scene {order + 1}"</span>
    } else if @is_new {
      <span class="flag new">"New"</span>
    }
  </button>
}

fn is_worth_picking(card: Card) -> Bool {
  match card {
    :character(who) => turn.invites_lead(who)
    :event(event) => turn.invites_event(event)
  }
}

fn use_card(position: Int, card: Card) {
  if turn.step == :discarding { return game.play(:discard(card)) }
  match card {
    :character(who) => turn.toggle_lead(who)
    :event(event) => turn.toggle_event(position, event)
  }
}
