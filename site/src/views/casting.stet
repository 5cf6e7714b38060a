// Asks who an event's co-star should be.
import widgets/dialog
import ../art/portrait { Portrait }
import ../rules/bible { Likeness }
import ../rules/facts { facts_about }
import ../state/game
import ../state/turn

pub view CostarDialog() {
  draft = turn.choices.draft else return
  (position, card) = turn.choices.awaiting_costar else return
  known = draft.facts(game.current.board)

  <dialog.Dialog aria-label="Pick a co-star" on.close={turn.cancel_casting()}>
    <h2>"{card.title}: {draft.lead.called} and who?"</h2>
    <div class="auditions">
      for audition in draft.auditions(game.current.board, card) key audition.scene.costar {
        costar = audition.scene.costar else continue
        <button
          class="plain audition"
          disabled={audition.objection is not none}
          on.click={turn.add_scene(position, audition.scene)}
        >
          <Portrait
            likeness={Likeness { ..game.bible.likeness(costar), facts: facts_about(known, costar) }}
          />
          <strong>{costar.called}</strong>
          if audition.objection is some(reason) { <small>"{reason}."</small> }
        </button>
      }
    </div>
    <footer><button on.click={turn.cancel_casting()}>"Never mind"</button></footer>
  </dialog.Dialog>
}
