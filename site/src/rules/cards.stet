// The deck, and how it's dealt.
import json { Json }
import random { Rng }
import ./cast { Character }
import ./events { Event }
import ./facts { Fact, holds, is_on_record, is_sidelined }
import ./seats { WriterCount }

const characters_in_hand = 2
const events_in_hand = 7

pub type Card = character(Character) | event(Event)

pub Card is Json

pub fn Card.title(self) -> Text {
  match self {
    :character(who) => who.full_name
    :event(event) => event.title
  }
}

pub fn Card.as_character(self) -> Character? {
  :character(who) = self else return none
  who
}

pub fn Card.as_event(self) -> Event? {
  :event(event) = self else return none
  event
}

// A hand is kept in this order, which puts the characters first and related events together.
pub fn Card.rank(self) -> Int {
  match self {
    :character(who) => Int(who)
    :event(event) => Character.all.size + Int(event)
  }
}

pub spec fn copies_in(pile: [Card], card: Card) -> Int { pile.count(other => other == card) }

pub spec fn copies_in_hands(hands: [List<Card>], card: Card) -> Int {
  hands.sum(hand => copies_in(hand, card))
}

pub spec fn copies_in_the_box(card: Card) -> Int {
  match card {
    :character(_) => 1
    :event(event) => event.copies
  }
}

// The first lead starts on the table, and the outcast in the discards.
pub data Deal {
  first_lead: Character,
  outcast: Character,
  hands: List<List<Card>>,
  deck: List<Card>,
}

pub spec fn Deal.copies_of(self, card: Card) -> Int {
  copies_in([:character(@first_lead), :character(@outcast)], card)
    + copies_in_hands(@hands, card)
    + copies_in(@deck, card)
}

const character_cards = Character.all.map(who => Card.character(who))
const event_cards = Event.all.flat_map(event => List.filled(event.copies, Card.event(event)))

proof fn box_is_complete(card: Card) {
  claim copies_in(character_cards, card) + copies_in(event_cards, card) == copies_in_the_box(card)
}

pub fn deal(known: [Fact], writers: WriterCount, edit rng: Rng) -> Deal {
  claim not is_on_record(known, result.first_lead, :dead)
  claim every card: Card { result.copies_of(card) == copies_in_the_box(card) }
  claim result.hands.size == writers and every hand in result.hands { hand.size == 9 }
  claim result.deck.size == 75 - 9 * writers

  var characters: List<Character> = Character.all
  var events: List<Card> = event_cards
  rng.shuffle(edit characters)
  rng.shuffle(edit events)

  // The outcast should be worth recasting.
  first_lead = characters.remove(find_first_lead(known, characters))
  outcast = characters.remove(characters.find_where(who => is_sidelined(known, who)) else 0)

  var leads = characters.map(who => Card.character(who))

  // With the two that are face up, these are all of the cards in the box.
  spec face_up = [Card.character(first_lead), Card.character(outcast)]
  prove every card: Card {
    copies_in(face_up, card) + copies_in(leads, card)
      == copies_in(Character.all.map(who => Card.character(who)), card)
  }

  prove every card: Card {
    copies_in(face_up, card) + copies_in(leads, card) + copies_in(events, card)
      == copies_in_the_box(card)
  } by {
    box_is_complete(card)
  }

  hands = deal_hands(writers, edit leads, edit events)
  deck = shuffled_together(leads, events, edit rng)
  Deal { first_lead, outcast, hands, deck }
}

fn deal_hands(
  writers: WriterCount,
  edit leads: List<Card>,
  edit events: List<Card>,
) -> List<List<Card>> {
  claim result.size == writers and every hand in result { hand.size == 9 }
  claim leads.size + events.size == old leads.size + old events.size - 9 * writers
  claim every card: Card {
    copies_in_hands(result, card) + copies_in(leads, card) + copies_in(events, card)
      == copies_in(old leads, card) + copies_in(old events, card)
  }

  var hands = List<List<Card>>()
  for count in 0..writers {
    invariant leads.size + events.size == old leads.size + old events.size - 9 * count

    hand = take_top(edit leads, characters_in_hand) + take_top(edit events, events_in_hand)
    hands.push(hand.sorted_by(card => card.rank()))
  }

  hands
}

fn shuffled_together(leads: [Card], events: [Card], edit rng: Rng) -> List<Card> {
  claim result.size == leads.size + events.size
  claim every card: Card {
    copies_in(result, card) == copies_in(leads, card) + copies_in(events, card)
  }

  var deck = leads + events
  rng.shuffle(edit deck)
  deck
}

// The first lead should be fit to co-star, and has to be alive, since their storyline starts open.
fn find_first_lead(known: [Fact], characters: [Character]) -> Int {
  if characters.find_where(who => not is_sidelined(known, who)) is some(fit) { return fit }
  characters.find_where(who => not holds(known, who, :dead))
    else panic("a season has too few fatal cards to kill the whole cast")
}

fn take_top(edit pile: List<Card>, count: Int) -> List<Card> {
  claim result.size == count and pile.size == old pile.size - count
  claim every card: Card {
    copies_in(result, card) + copies_in(pile, card) == copies_in(old pile, card)
  }

  top: List<Card> = pile[..count]
  pile.remove_range(0, count)
  top
}
