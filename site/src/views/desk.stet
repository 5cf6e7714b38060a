// Your side of the table, which has your hand and says what to do next.
import ../rules/episode { Step }
import ../state/game
import ./hand { Hand }

const steps: List<(Step, Text)> = [
  (:drawing, "Draw"), (:writing, "Write"), (:discarding, "Discard"),
]

pub view Desk() {
  <section class="desk" aria-label="Your desk" tabindex="-1">
    <div class="bar">
      <ol class="steps">
        for (step, label) in steps key step {
          <li aria-current={game.your_step == step}>{label}</li>
        }
      </ol>
      <p class="prompt" role="status">
        match game.your_step {
          none => "{game.current.writer().called} is writing…"
          some(:drawing) => "Draw a card."
          else => "Pick a card to discard."
        }
      </p>
      <div class="row buttons">
        if game.your_step == :drawing {
          <button class="primary" on.click={game.play(:draw)}>"Draw from the deck"</button>
        }
      </div>
    </div>
    <Hand/>
  </section>
}
