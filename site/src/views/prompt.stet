// The line on your desk that says what to do next, or what's wrong.
import ../art/emblems { FactTags }
import ../rules/bible { Likeness }
import ../rules/continuity { Scene }
import ../rules/facts { facts_about }
import ../state/device
import ../state/draft { Draft }
import ../state/game
import ../state/turn
import ../story/news

pub view Prompt() {
  if turn.choices.notice is some(:refused(card, reason)) {
    <span class="refusal" key={card}>
      <b>"Continuity error!"</b>
      " “{card.title}” can’t air: {reason}."
    </span>
  } else if turn.choices.notice is some(:hint(hint)) {
    {hint}
  } else if turn.choices.draft is some(draft) {
    <DraftSummary draft={draft}/>
  } else {
    {instruction()}
  }
}

fn instruction() -> Text {
  match turn.step {
    some(:drawing) =>
      "Your turn. Draw from the deck, take the top event, or recast a discarded character."
    some(:writing) if turn.playable_leads.is_empty() =>
      "Writer’s block! Nothing in your hand fits this turn."
    some(:writing) => "Pick a lead: a character in your hand, or a storyline on the table."
    some(:discarding) => "Pick a card to discard."
    none if device.awaited is some(writer) => "Pass to {game.seats.name_of(writer)}"
    none if game.is_rivals_turn => "{game.seats.name_of(game.current.writer())} is writing…"
    some(:over) | none => "That’s a wrap! {news.ending(game.current, game.seats)}"
  }
}

view DraftSummary(draft: Draft) {
  live name = draft.lead.called
  live outcome = facts_about(draft.facts(game.current.board), draft.lead)

  if draft.picks.is_empty() {
    if game.current.board.open_storyline(draft.lead) is none {
      "What happens to {@name}? Pick two events, in order."
    } else {
      "What happens to {@name} next? Pick one or two events."
    }
  } else {
    <span class="summary">
      "{@name}: {draft.picks.map(pick => billing_of(pick.scene)).join(", then ")}. "
      <b>
        {if turn.can_air { stakes_of(draft) } else { "Pick one more event." }}
      </b>
    </span>
    <span class="outcome">
      "Leaves {@name}:"
      if @outcome.is_empty() { " no facts at all" }
      <FactTags likeness={Likeness { ..game.bible.likeness(draft.lead), facts: @outcome }}/>
    </span>
  }
}

fn billing_of(scene: Scene) -> Text {
  costar = scene.costar else return scene.event.title
  "{scene.event.title} with {costar.called}"
}

fn stakes_of(draft: Draft) -> Text {
  board = game.current.board
  earned = draft.picks.sum(pick => pick.scene.event.ratings)
  if board.taking(game.current.writer(), draft.lead) is :stealing(storyline, victim) {
    return "Earns {earned} ★ and steals {board.worth(storyline)} ★ from {game.seats.name_of(victim)}."
  }

  "Earns {earned} ★."
}
