// The choices that you've made toward your next move.
import ../rules/board { most_in_a_turn }
import ../rules/cast { Character }
import ../rules/continuity { Scene }
import ../rules/episode { Step }
import ../rules/events { Event }
import ../rules/ideas { ideas_for }
import ../story/phrases { listed }
import ./device
import ./draft { Draft, Pick }
import ./game
import ./save
import ./tape { Tape }

pub type Notice = refused(event: Event, reason: Text) | hint(Text)

pub data Choices {
  draft: Draft? = none,
  notice: Notice? = none,
  awaiting_costar: (Int, Event)? = none,
  skips_writing: Bool = false,
  recasting: Character? = none,
}

// Choices lapse as soon as the game moves on, whether that's in this tab or in another.
var latest = Choices {}
var chosen_for = Tape {}
pub live choices = if @chosen_for == save.recorded { @latest } else { Choices {} }

pub live step = if @choices.skips_writing { some(Step.discarding) } else { device.your_step }

// The characters that your hand can make a whole pitch for.
pub live playable_leads = game.current.leads_for(device.your_hand).filter(
  lead => not ideas_for(game.current.board, game.bible.facts, device.your_hand, lead).is_empty()
)

pub live can_air =
  @choices.draft is some(draft) and draft.picks.size >= game.current.board.fewest_scenes(draft.lead)

pub fn invites_lead(lead: Character) -> Bool {
  @step == :writing and @choices.draft is none and @playable_leads.has(lead)
}

pub fn invites_event(event: Event) -> Bool {
  draft = @choices.draft else return false
  draft.picks.size < most_in_a_turn and draft.refusal(game.current.board, event) is none
}

fn choose(take next: Choices) {
  @latest = next
  @chosen_for = save.recorded
}

pub fn start_over() { choose(Choices {}) }

pub fn consider_recasting(who: Character) { choose(Choices { recasting: who }) }

pub fn skip_writing() { choose(Choices { skips_writing: true }) }

pub fn toggle_lead(lead: Character) {
  if @choices.draft?.lead == lead {
    start_over()
  } else {
    choose(Choices { draft: Draft { lead } })
  }
}

// Taking an event back also takes back any after it, which may have depended on it.
pub fn toggle_event(position: Int, event: Event) {
  draft = @choices.draft else return choose(Choices { notice: :hint(suggest_leads(event)) })
  if draft.picks.find_where(pick => pick.position == position) is some(count) {
    return choose(Choices { draft: Draft { lead: draft.lead, picks: draft.picks[..count] } })
  }

  if draft.picks.size == most_in_a_turn {
    choose(Choices { draft, notice: :hint("There’s only airtime for two events in a turn.") })
  } else if draft.refusal(game.current.board, event) is some(reason) {
    choose(Choices { draft, notice: :refused(event, reason) })
  } else if draft.auditions(game.current.board, event) is [only] {
    add_scene(position, only.scene)
  } else {
    choose(Choices { draft, awaiting_costar: (position, event) })
  }
}

fn suggest_leads(event: Event) -> Text {
  leads = game.current.leads_for(device.your_hand)
    .filter(lead => Draft { lead }.refusal(game.current.board, event) is none)
  if leads.is_empty() {
    return "Pick a lead first. Nobody is ready for {event.title} yet."
  }

  "Pick a lead first. {event.title} would suit {listed(leads.map(lead => "{lead.called}"), "or")}."
}

pub fn add_scene(position: Int, scene: Scene) {
  draft = @choices.draft else return
  choose(Choices { draft: Draft { ..draft, picks: draft.picks + [Pick { position, scene }] } })
}

pub fn cancel_casting() { choose(Choices { draft: @choices.draft }) }

pub fn air() {
  if @can_air and @choices.draft is some(draft) { game.play(:air(draft.pitch())) }
}
