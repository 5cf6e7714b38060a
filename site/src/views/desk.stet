// Your side of the table, which has your hand and says what to do next.
import ../rules/episode { Step }
import ../state/game
import ../state/rivals
import ../state/turn
import ./casting { CostarDialog }
import ./hand { Hand }
import ./prompt { Prompt }

const steps: List<(Step, Text)> = [
  (:drawing, "Draw"), (:writing, "Write"), (:discarding, "Discard"),
]

pub view Desk(on.leave) {
  live is_needed = turn.step == :discarding or game.current.step == :over

  <section class="desk" class.needed={@is_needed} aria-label="Your desk" tabindex="-1">
    <div class="bar">
      <ol class="steps">
        for (step, label) in steps key step {
          <li aria-current={turn.step == step}>{label}</li>
        }
      </ol>
      // This is kept away from the Draw button, which a late click would otherwise land on.
      if game.is_rivals_turn {
        <button on.click={rivals.fast_forward()}>"Fast-forward"</button>
      }
      <p class="prompt" role="status"><Prompt/></p>
      <div class="row">
        <Buttons/>
        if game.current.step == :over {
          <button class="primary" on.click={on.leave()}>"Read the recap"</button>
        }
      </div>
    </div>
    <Hand/>
    <CostarDialog/>
  </section>
}

view Buttons() {
  if turn.step == :drawing {
    <button class="primary" on.click={game.play(:draw)}>"Draw from the deck"</button>
  } else if turn.choices.draft is not none {
    <button on.click={turn.start_over()}>"Start over"</button>
    <button class="primary" disabled={not turn.can_air} on.click={turn.air()}>"Air it"</button>
  } else if turn.step == :writing {
    <button class.primary={turn.playable_leads.is_empty()} on.click={turn.skip_writing()}>
      "Skip to discard"
    </button>
  } else if turn.choices.skips_writing {
    <button on.click={turn.start_over()}>"Back to writing"</button>
  }
}
