// The deck, and how it's dealt.
import json { Json }
import random { Rng }
import ./cast { Character }
import ./events { Event }
import ./facts { Fact, holds, is_on_record, is_sidelined }
import ./writers { Writer }

const characters_in_hand = 2
const events_in_hand = 7

pub type Card = character(Character) | event(Event)

pub Card is Json

pub fn Card.title(self) -> Text {
  match self {
    :character(who) => who.full_name
    :event(event) => event.title
  }
}

pub fn Card.as_character(self) -> Character? {
  :character(who) = self else return none
  who
}

pub fn Card.as_event(self) -> Event? {
  :event(event) = self else return none
  event
}

// A hand is kept in this order, which puts the characters first and related events together.
pub fn Card.rank(self) -> Int {
  match self {
    :character(who) => Int(who)
    :event(event) => Character.all.size + Int(event)
  }
}

pub spec fn copies_in(pile: [Card], card: Card) -> Int { pile.count(other => other == card) }

// The opener starts on the table, and the outcast in the discards.
pub data Deal { opener: Character, outcast: Character, hands: List<List<Card>>, deck: List<Card> }

pub fn deal(known: [Fact], edit rng: Rng) -> Deal {
  claim not is_on_record(known, result.opener, :dead)

  var characters: List<Character> = Character.all
  var events = Event.all.flat_map(event => List.filled(event.copies, Card.event(event)))
  rng.shuffle(edit characters)
  rng.shuffle(edit events)

  // The outcast should be worth recasting.
  opener = characters.remove(find_opener(known, characters))
  outcast = characters.remove(characters.find_where(who => is_sidelined(known, who)) else 0)

  var leads = characters.map(who => Card.character(who)), hands = List<List<Card>>()
  for _ in Writer.all {
    hand = take_top(edit leads, characters_in_hand) + take_top(edit events, events_in_hand)
    hands.push(hand.sorted_by(card => card.rank()))
  }

  var deck = leads + events
  rng.shuffle(edit deck)
  Deal { opener, outcast, hands, deck }
}

// The opener should be fit to co-star, and has to be alive, since their storyline starts open.
fn find_opener(known: [Fact], characters: [Character]) -> Int {
  if characters.find_where(who => not is_sidelined(known, who)) is some(fit) { return fit }
  characters.find_where(who => not holds(known, who, :dead))
    else panic("a season has too few fatal cards to kill the whole cast")
}

fn take_top(edit pile: List<Card>, count: Int) -> List<Card> {
  top: List<Card> = pile[..count]
  pile.remove_range(0, count)
  top
}
