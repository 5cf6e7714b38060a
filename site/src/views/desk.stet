// Your side of the table, which has your hand and says what to do next.
import icons { Icon }
import ../rules/episode { Step }
import ../state/device
import ../state/game
import ../state/rivals
import ../state/turn
import ./casting { CostarDialog }
import ./hand { Hand }
import ./prompt { Prompt }

const steps: List<(Step, Text)> = [
  (:drawing, "Draw"), (:writing, "Write"), (:discarding, "Discard"),
]

pub view Desk(on.leave) {
  live is_needed =
    turn.step == :discarding or device.awaited is not none or game.current.step == :over

  <section class="desk" class.needed={@is_needed} aria-label="Your desk" tabindex="-1">
    <div class="bar">
      <ol class="steps">
        for (step, label) in steps key step {
          <li aria-current={turn.step == step}>{label}</li>
        }
      </ol>
      // This is kept away from the Draw button, which a late click would otherwise land on.
      if game.is_rivals_turn {
        <button on.click={rivals.fast_forward()}>"Fast-forward"</button>
      }
      <p class="prompt" role="status"><Prompt/></p>
      <div class="row">
        <Buttons/>
        if game.current.step == :over {
          <button class="primary" on.click={on.leave()}>"Read the recap"</button>
        }
      </div>
    </div>
    if device.shows_a_hand { <Hand/> } else { <FaceDown/> }
    <CostarDialog/>
  </section>
}

// This keeps the hand's place, so that the desk holds still as the device is passed.
view FaceDown() {
  <p class="face-down">
    <Icon name={icons.eye_off}/>
    if device.awaited is some(writer) {
      "{game.seats.name_of(writer)} holds {game.current.hand(writer).size.with_noun("card", "cards")}."
    } else {
      "Every hand is face down."
    }
  </p>
}

view Buttons() {
  if device.awaited is some(writer) {
    // The second half of a double click was meant for the last turn, however slowly it comes.
    <button
      class="primary pass"
      key={writer}
      on.click={if event.click_count < 2 { device.pick_up() }}
    >
      "I'm {game.seats.name_of(writer)}"
    </button>
  } else if turn.step == :drawing {
    <button class="primary" on.click={game.play(:draw)}>"Draw from the deck"</button>
  } else if turn.choices.draft is not none {
    <button on.click={turn.start_over()}>"Start over"</button>
    <button class="primary" disabled={not turn.can_air} on.click={turn.air()}>"Air it"</button>
  } else if turn.step == :writing {
    <button class.primary={turn.playable_leads.is_empty()} on.click={turn.skip_writing()}>
      "Skip to discard"
    </button>
  } else if turn.choices.skips_writing {
    <button on.click={turn.start_over()}>"Back to writing"</button>
  }
}
