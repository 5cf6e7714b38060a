import ./facts { backstory, facts_about }

const marriage = Fact { who: :vivica, state: :married, partner: :thorne }

fn conflict_of(event: Event, lead: Character, costar: Character? = none) -> Conflict? {
  Scene { event, lead, costar }.conflict(backstory)
}

test "a sidelined character can only do what ends it" {
  expect conflict_of(:inheritance, :raven) == :contradicts(Fact { who: :raven, state: :coma })
  expect conflict_of(:entrance, :raven) == :contradicts(Fact { who: :raven, state: :coma })
  expect conflict_of(:awakening, :raven) is none
}

test "an event is refused without the fact that it needs" {
  expect conflict_of(:flashback, :rex) == :lacks(Fact { who: :rex, state: :amnesia })
  expect conflict_of(:flashback, :lacey) is none
}

test "an amnesiac can't keep a secret, or lose her memory twice" {
  amnesia = Fact { who: :lacey, state: :amnesia }
  expect conflict_of(:dark_secret, :lacey) == :contradicts(amnesia)
  expect conflict_of(:amnesia, :lacey) == :contradicts(amnesia)
}

test "the co-star's facts count too" {
  expect conflict_of(:wedding, :faith, costar: :thorne) == :contradicts(marriage)
  expect conflict_of(:wedding, :rex, costar: :odile)
    == :contradicts(Fact { who: :odile, state: :dead })
  expect conflict_of(:wedding, :rex, costar: :faith) is none

  // Only the lead gains a grudge from a slap, so Chase's own is no obstacle.
  expect conflict_of(:slap, :rex, costar: :chase) is none
}

test "either spouse can divorce the other, and nobody else" {
  expect conflict_of(:divorce, :vivica, costar: :thorne) is none
  expect conflict_of(:divorce, :vivica, costar: :rex) == :lacks(Fact { ..marriage, partner: :rex })

  after = Scene { event: :divorce, lead: :thorne, costar: :vivica }.outcome(backstory)
  expect facts_about(after, :vivica) == [Fact { who: :vivica, state: :rich }]
  expect facts_about(after, :thorne) == [Fact { who: :thorne, state: :secret }]
}

test "every state has a card that starts it and a card that ends it" {
  for state in State.all {
    expect Event.all.any(event => event.gives == state)
    expect Event.all.any(event => event.needs == state)
  }
}

test "a co-star's being in prison is named before their being married" {
  prison = Fact { who: :thorne, state: :jailed }
  wedding = Scene { event: :wedding, lead: :faith, costar: :thorne }
  expect wedding.conflict([marriage, prison]) == :contradicts(prison)
}
