import random
import ./episode { acts }
import ./facts { backstory }
import ./season { episodes_for }

test "when everyone is sidelined, the first lead is at least alive" (
  seed: u32,
  survivor: Character,
) {
  known =
    Character.all.map(who => Fact { who, state: if who == survivor { :jailed } else { :dead } })
  var rng = random.new(seed)
  expect deal(known, each(2, 3, 4), edit rng).first_lead == survivor
}

test "the first lead is fit to co-star and the outcast is sidelined, if anyone is" (seed: u32) {
  var rng = random.new(seed)
  dealt = deal(backstory, each(2, 3, 4), edit rng)
  sidelined: List<Character> = [:gale, :odile, :raven]
  expect not sidelined.has(dealt.first_lead) and sidelined.has(dealt.outcast)
}

test "there are too few fatal cards to kill the whole cast before the last deal" {
  deaths_in_an_episode = Event.all.filter(event => event.gives == :dead).sum(event => event.copies)
  most_dead = backstory.count(fact => fact.state == :dead)
    + deaths_in_an_episode * (episodes_for(each(2, 3, 4)) - 1)
  expect most_dead < Character.all.size
}

test "the deck outlasts the longest episode" (seed: u32) {
  var rng = random.new(seed)
  writers = each(2, 3, 4)
  dealt = deal(backstory, writers, edit rng)
  expect dealt.hands.map(hand => hand.size) == List.filled(writers, 9)
  expect dealt.deck.size >= acts * writers
}
