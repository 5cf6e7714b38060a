import ../rules/continuity { Scene }
import ../rules/facts { State }
import ../sample_seasons { positions_of }
import ./biography { biography }

test "each kind of entry is told, and a repeated event is told differently" {
  var bible = Bible()
  bible.record(Scene { event: :disappearance, lead: :faith })
  bible.cut(:odile)
  bible.record(Scene { event: :disappearance, lead: :rex })
  _ = bible.recast(:odile, Fact { who: :odile, state: :dead })
  expect List.filled_by(4, position => narrate(bible, position)) == [
    "Faith goes upstairs to fetch her skis and is not seen again.",
    "Odile is written out and, though dead, is furious.",
    "Rex vanishes into the fog, leaving one glove and a running tab.",
    "Odile returns with an entirely different face. It is never again mentioned that Odile is dead.",
  ]
}

test "a death names each person who's left behind once, and goes in their history" {
  (lover, mourning) = each(
    (
      Character.rex,
      "Thorne is widowed, and will look devastating in black. The romance with Rex is over, even by local standards.",
    ),
    (Character.thorne, "Thorne is widowed, and will look devastating in black."),
  )
  var bible = Bible()
  bible.record(Scene { event: :kiss, lead: lover, costar: :vivica })
  bible.record(Scene { event: :poison, lead: :vivica })
  told = narrate(bible, 1)
  expect told == "Vivica says “Tomorrow I change my will,” sips the soup, and dies. {mourning}"
  expect Character.all.filter(who => biography(bible, who).has(told))
    == Character.all.filter(who => who == :vivica or who == :thorne or who == lover)
}

const whereabouts: List<(State, Text)> = [
  (:dead, "still dead"),
  (:missing, "still missing"),
  (:coma, "still in a coma"),
  (:jailed, "still in prison"),
]

// A change of cast may say that someone is back only if they are. A recast has to say where they
// are, by the facts that it leaves.
fn expect_true_whereabouts(bible: Bible, position: Int) {
  (entry, text) = (bible.history[position], narrate(bible, position))
  states = bible.likeness_after(entry.subject(), position + 1).facts.map(fact => fact.state)
  is_gone = states.any(state => state.sidelines)
  is_said_to_be_back = ["return", " back", " home"].any(words => text.contains(words))
  if entry.beat is :cut(_) { expect not is_said_to_be_back }
  :recast(who, canceled) = entry.beat else return
  expect is_said_to_be_back == not is_gone
  for (state, words) in whereabouts { expect text.contains(words) == states.has(state) }
  expect text.starts_with(who.called) and text.contains(" face") and not text.contains("$")
  expect text.ends_with(" It is never again mentioned that {statement(canceled, who)}.")
  expect biography(bible, who).has(text)
}

test "every way of telling a recast says where the character is, whichever fact is canceled" {
  expect whereabouts.map(pair => pair.0) == State.all.filter(state => state.sidelines)
  var bible = Bible()
  bible.record(Scene { event: :arrest, lead: :thorne })
  who = each(Character.odile, :gale, :raven, :thorne, :rex)
  for _ in 0..each(0..6) {
    bible.cut(who)
    expect bible.recast(who, Fact { who, state: :grudge })
  }

  bible.cut(who)
  for canceled in bible.likeness(who).facts {
    var after = copy bible
    expect after.recast(who, canceled)
    for position in 0..after.history.size { expect_true_whereabouts(after, position) }
  }
}

test "no change of cast in any season misplaces anyone" (seed: u32) {
  bible = positions_of(seed).last()?.current.board.bible else panic("no positions")
  for position in 0..bible.history.size { expect_true_whereabouts(bible, position) }
}
