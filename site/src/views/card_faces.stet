// The cards, as they look face up.
import ../art/emblems { Emblem, FactTags, hue_of }
import ../art/portrait { Portrait }
import ../rules/bible { Likeness }
import ../rules/cards { Card }
import ../rules/events { Event }
import ../rules/facts { State }
import ../state/game

pub view CardFace(card: Card) {
  match card {
    :character(who) => <CharacterFace likeness={game.bible.likeness(who)}/>
    :event(kind) => <EventFace card={kind}/>
  }
}

pub view CharacterFace(likeness: Likeness) {
  <span class="playing-card character">
    <Portrait likeness={likeness}/>
    <strong>{likeness.who.called}</strong>
    <FactTags likeness={likeness}/>
  </span>
}

pub view EventFace(card: Event) {
  <span class="playing-card event hue-{hue_of(card).name}">
    <span class="points">"{card.ratings}" <small>"★"</small></span>
    <Emblem card={card}/>
    <strong>{card.title}</strong>
    <span class="terms">
      if card.has_costar { <em>"with a co-star"</em> }
      <Term word="Needs" state={card.needs}/>
      <Term word="Not if" state={card.unless}/>
      <Term word="Gives" state={card.gives}/>
    </span>
  </span>
}

view Term(word: Str, state: State?) {
  if state is some(named) {
    <span class="term">
      "{word} "
      <span class="tag hue-{named.name}" class.sidelined={named.sidelines}>{named.label}</span>
    </span>
  }
}
