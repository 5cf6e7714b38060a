// Asks which fact to cancel as a character is taken from the discards.
import icons { Icon }
import widgets/dialog
import ../rules/bible { Likeness }
import ../rules/cast { Character }
import ../rules/facts { Fact }
import ../state/game
import ../state/turn
import ../story/biography { biography }
import ../story/phrases { statement }
import ./card_faces { CharacterFace }

pub view RecastDialog(who: Character) {
  var canceled: Fact? = none
  live before = game.bible.likeness(who)
  live after = Likeness {
    who,
    actor: @before.actor + 1,
    facts: @before.facts.filter(fact => @canceled != fact),
  }

  <dialog.Dialog aria-label="Recast {who.called}" on.close={turn.start_over()}>
    <form on.submit={if @canceled is some(fact) { game.play(:recast(who, fact)) }}>
      <h2>"The role of {who.full_name} will now be played by…"</h2>
      <div class="makeover">
        <CharacterFace likeness={@before}/>
        <Icon name={icons.move_right}/>
        <CharacterFace likeness={@after}/>
      </div>
      <fieldset>
        <legend>"Cancel exactly one fact"</legend>
        for fact in @before.facts key fact.state {
          <label class.canceled={@canceled == fact}>
            <input
              type="radio"
              name="fact"
              checked={@canceled == fact}
              on.change={@canceled = fact}
            />
            {statement(fact, who)}
          </label>
        }
      </fieldset>
      <section>
        <h3 class="kicker">"{who.called} keeps this history"</h3>
        <ol class="biography">
          for position, line in biography(game.bible, who) key position { <li>{line}</li> }
        </ol>
      </section>
      <footer>
        <button type="button" on.click={turn.start_over()}>"Never mind"</button>
        <button class="primary" disabled={@canceled is none}>"Recast and take"</button>
      </footer>
    </form>
  </dialog.Dialog>
}
