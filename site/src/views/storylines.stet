// The storylines on the table.
import widgets/tooltips
import ../art/emblems { Emblem, FactTags }
import ../art/portrait { Portrait }
import ../rules/board { Storyline }
import ../rules/events { Event }
import ../state/game
import ../state/turn
import ../story/narration { narrate }

pub view Storylines() {
  <section class="storylines" id="storylines">
    <h2 class="kicker">"Storylines"</h2>
    for position, storyline in game.current.board.storylines key position {
      <StorylineRow position={position} storyline={storyline}/>
    }
    if game.current.board.storylines.size < 4 { <Reminders/> }
  </section>
}

// These fill the table until there are enough storylines to need the room.
view Reminders() {
  <ul class="reminders">
    <li><b>"Open"</b> " a storyline with a character and two events that fit their facts."</li>
    <li><b>"Steal"</b> " a rival’s storyline, and all its ★, by adding an event to it."</li>
    <li><b>"Guard"</b> " yours by leaving its lead missing, in prison or in a coma."</li>
  </ul>
}

view StorylineRow(position: Int, storyline: Storyline) {
  live cards = game.current.board.cards_in(position)
  live can_extend = turn.step == :writing and not storyline.is_wrapped
  live likeness = game.current.board.likeness_in(position)

  <article class="storyline" data-writer={storyline.owner} class.wrapped={storyline.is_wrapped}>
    if @can_extend {
      <button
        class="plain choose"
        class.inviting={turn.invites_lead(storyline.lead)}
        aria-label="Extend {storyline.lead.called}’s storyline"
        aria-pressed={turn.choices.draft?.lead == storyline.lead}
        on.click={turn.toggle_lead(storyline.lead)}
      ></button>
    }
    <Portrait likeness={@likeness}/>
    <div class="lead">
      <h3>{storyline.lead.called}</h3>
      if storyline.is_wrapped {
        <p class="fate">"Died in this storyline"</p>
      } else {
        <FactTags likeness={@likeness}/>
      }
    </div>
    <ol class="scenes">
      if @cards.is_empty() {
        <li class="idle">"Gazing out of a window. One event claims this storyline."</li>
      }
      for card in @cards key card.entry {
        // While the button covers a scene, Tab passes it by just as the pointer does.
        <SceneTile
          card={card.scene.event}
          story={narrate(game.bible, card.entry)}
          tabindex={if @can_extend { -1 } else { 0 }}
        />
      }
    </ol>
    <p class="worth" key={storyline.owner}>
      <b>"{game.current.board.worth(position)} ★"</b>
      <span class="owner">
        {if storyline.owner is some(owner) { game.seats.name_of(owner) } else { "Unclaimed" }}
      </span>
      if storyline.is_wrapped { <span>"for keeps"</span> }
    </p>
  </article>
}

// This is a hover card, since a plain tooltip goes away when Tab scrolls the page.
view SceneTile(card: Event, story: Str, ...span) {
  <li>
    <tooltips.HoverCard popup_class="scene-story" delay={300ms}>
      view label() {
        <span class="scene" ...><Emblem card={card}/> <span>{card.title}</span></span>
      }
      {story}
    </tooltips.HoverCard>
  </li>
}
