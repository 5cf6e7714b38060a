import ./continuity { Conflict }

const death = Fact { who: :odile, state: :dead }
const grudge = Fact { who: :odile, state: :grudge }

test "each scene is judged by the facts that the last one left" {
  var bible = Bible()
  bible.record(Scene { event: :poison, lead: :rex })
  expect bible.likeness(:rex).facts == [Fact { who: :rex, state: :dead }]
  expect bible.record(Scene { event: :inheritance, lead: :rex }) fails Conflict.contradicts(_)
  bible.record(Scene { event: :resurrection, lead: :rex })
  bible.record(Scene { event: :inheritance, lead: :rex })
  expect bible.history.size == 3
}

test "a recast character has a new actor, and keeps every other fact" {
  var bible = Bible()
  bible.cut(:odile)
  expect bible.recast(:odile, death)
  expect bible.likeness(:odile) == Likeness { who: :odile, actor: 1, facts: [grudge] }
  expect bible.likeness_after(:odile, 1)
    == Likeness { who: :odile, actor: 0, facts: [death, grudge] }
  expect bible.likeness(:rex).actor == 0
}

test "a fact can't be canceled twice, or for someone else" {
  var bible = Bible()
  expect not bible.recast(:rex, death)
  expect bible.recast(:odile, death)
  expect not bible.recast(:odile, death)
}

test "canceling a marriage frees both spouses" {
  var bible = Bible()
  expect bible.recast(:thorne, Fact { who: :vivica, state: :married, partner: :thorne })
  expect bible.likeness(:vivica).facts == [Fact { who: :vivica, state: :rich }]
}

test "being cut twice leaves one grudge" {
  var bible = Bible()
  bible.cut(:odile)
  bible.cut(:odile)
  expect bible.likeness(:odile).facts == [death, grudge]
}
