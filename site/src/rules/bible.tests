import ./continuity { Conflict }
import ./events { Event }

const death = Fact { who: :odile, state: :dead }
const grudge = Fact { who: :odile, state: :grudge }

test "each scene is judged by the facts that the last one left" {
  var bible = Bible()
  bible.record(Scene { event: :poison, lead: :rex })
  expect bible.likeness(:rex).facts == [Fact { who: :rex, state: :dead }]
  expect bible.record(Scene { event: :inheritance, lead: :rex }) fails Conflict.contradicts(_)
  bible.record(Scene { event: :resurrection, lead: :rex })
  bible.record(Scene { event: :inheritance, lead: :rex })
  expect bible.history.size == 3
}

test "a recast character has a new actor, and keeps every other fact" {
  var bible = Bible()
  bible.cut(:odile)
  expect bible.recast(:odile, death)
  expect bible.likeness(:odile) == Likeness { who: :odile, actor: 1, facts: [grudge] }
  expect bible.likeness_after(:odile, 1)
    == Likeness { who: :odile, actor: 0, facts: [death, grudge] }
  expect bible.likeness(:rex).actor == 0
}

test "a fact can't be canceled twice, or for someone else" {
  var bible = Bible()
  expect not bible.recast(:rex, death)
  expect bible.recast(:odile, death)
  expect not bible.recast(:odile, death)
}

test "canceling a marriage frees both spouses" {
  var bible = Bible()
  expect bible.recast(:thorne, Fact { who: :vivica, state: :married, partner: :thorne })
  expect bible.likeness(:vivica).facts == [Fact { who: :vivica, state: :rich }]
}

test "being cut twice leaves one grudge" {
  var bible = Bible()
  bible.cut(:odile)
  bible.cut(:odile)
  expect bible.likeness(:odile).facts == [death, grudge]
}

// Vivica is married to Thorne and in love with Rex, and Crystal is in love with Dante.
fn with_a_triangle() -> Bible {
  var bible = Bible()
  bible.record(Scene { event: :kiss, lead: :rex, costar: :vivica })
  bible.record(Scene { event: :slap, lead: :vivica, costar: :faith })
  bible
}

fn couples_in(bible: Bible) -> List<Fact> { bible.facts.filter(fact => fact.state.is_shared) }

const romance = Fact { who: :crystal, state: :in_love, partner: :dante }

test "any death ends the lead's marriage and romance, and leaves the survivors the rest" {
  var bible = with_a_triangle()
  event = each(Event.poison, :clifftop, :funeral)
  if event == :funeral { bible.record(Scene { event: :disappearance, lead: :vivica }) }
  bible.record(Scene {
    event,
    lead: :vivica,
    costar: if event.has_costar { :thorne } else { none },
  })

  expect couples_in(bible) == [romance]
  expect bible.likeness(:thorne).facts == [Fact { who: :thorne, state: :secret }]
  expect bible.likeness(:rex).facts == [Fact { who: :rex, state: :rich }]
  expect bible.record(Scene { event: :wedding, lead: :thorne, costar: :faith }) succeeds
  expect bible.record(Scene { event: :kiss, lead: :faith, costar: :rex }) succeeds
}

test "undoing a death doesn't restore the couple, but they may start again" {
  var bible = with_a_triangle()
  bible.record(Scene { event: :poison, lead: :vivica })
  if each(true, false) {
    bible.record(Scene { event: :resurrection, lead: :vivica })
  } else {
    expect bible.recast(:vivica, Fact { who: :vivica, state: :dead })
  }

  expect couples_in(bible) == [romance]
  expect bible.record(Scene { event: :wedding, lead: :vivica, costar: :thorne }) succeeds
}

test "being missing, in a coma or in prison ends no couple" {
  var bible = with_a_triangle()
  event = each(Event.disappearance, :staircase, :revenge)
  bible.record(Scene { event, lead: :vivica, costar: if event.has_costar { :faith } else { none } })
  expect couples_in(bible) == couples_in(with_a_triangle()) and couples_in(bible).size == 3
}
