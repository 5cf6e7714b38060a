import ../rules/events { Event }
import ../rules/facts { State }
import ../sample_seasons { positions_of }
import ./biography { biography }

// The words by which a reader knows each event. A new script needs one of its event's.
table giveaways(event: Event) -> List<Text> {
  :kiss          => ["in love", "kiss", "their lips"]
  :wedding       => ["marries", "weds", "exchange vows"]
  :elopement     => [" elope"]
  :jilted        => ["left at the altar by", "is jilted by"]
  :divorce       => ["divorce"]
  :inheritance   => ["inherits", "will reading"]
  :blackmail     => ["blackmails", "some negatives"]
  :takeover      => ["loses the company", "fortune over to"]
  :dark_secret   => ["no one must know", "burns a letter", "locks the east wing"]
  :secret_baby   => ["secret baby", "secret child"]
  :slap          => ["is slapped by", "takes a slap"]
  :evil_twin     => ["have an evil twin", "waves at a mirror", "two places at once"]
  :unmasking     => ["unmasks", "evil twin on a rooftop"]
  :amnesia       => ["forgets everything", "gets amnesia", "develops a rare amnesia"]
  :flashback     => ["remembers", "regains"]
  :staircase     => ["into a coma", "lands in a coma"]
  :awakening     => ["wakes", "comes out of", "sits up", "is roused"]
  :disappearance => ["not seen again", "vanishes"]
  :abduction     => ["aliens", "flying saucer"]
  :entrance      => ["returns, flinging", "Miss me?"]
  :washed_ashore => ["ashore", "on the beach"]
  :arrest        => ["jailed after confessing", "goes to prison"]
  :framed        => ["jailed for the crimes of", "lineup"]
  :revenge       => ["takes revenge on", "gets even with"]
  :witness       => ["surprise witness", "is cleared"]
  :jailbreak     => ["escapes from prison", "cell wall"]
  :poison        => ["poisoned", "sips the soup"]
  :clifftop      => ["Certain Death Point", "clifftop"]
  :funeral       => ["declared dead", "pronounced dead"]
  :resurrection  => ["back from the dead", "found alive"]
}

// The events that a reader would take these words to tell.
pub fn events_told_by(text: Str) -> List<Event> {
  Event.all.filter(event => giveaways(event).any(words => text.contains(words)))
}

test "every script tells its own event and no other, whoever leads" {
  lead = Character.all[each(0..Character.all.size)]
  wrong_words = if lead.pronouns == :she { [" he ", " his "] } else { [" she ", " her "] }
  for event in Event.all {
    costar: Character = if lead == :faith { :rex } else { :faith }
    scene = Scene { event, lead, costar: if event.has_costar { costar } else { none } }
    for script in scripts_for(event) {
      text = fill_in(script, scene)
      expect events_told_by(text) == [event]
      expect not wrong_words.any(word => text.contains(word))
    }
  }
}

// What a reader takes each event to leave its lead with, and to have put an end to.
const stories: List<(State, List<Event>, List<Event>)> = [
  (:dead, [:poison, :clifftop, :funeral], [:resurrection]),
  (:missing, [:disappearance, :abduction, :jailbreak], [:entrance, :washed_ashore, :funeral]),
  (:coma, [:staircase], [:awakening]),
  (:jailed, [:arrest, :framed, :revenge], [:witness, :jailbreak]),
  (:amnesia, [:amnesia, :washed_ashore], [:flashback]),
  (:secret, [:dark_secret, :flashback], [:secret_baby, :arrest]),
  (:rich, [:inheritance, :blackmail], [:takeover, :poison]),
  (:grudge, [:jilted, :takeover, :slap], [:blackmail, :revenge, :clifftop]),
  (:twin, [:evil_twin], [:unmasking, :framed]),
  (:in_love, [:kiss], [:elopement, :jilted]),
  (:married, [:wedding, :elopement], [:divorce]),
]

test "each card records what its scripts say has happened" {
  expect stories.map(story => story.0) == State.all
  for (state, starters, enders) in stories {
    expect Event.all.filter(event => event.gives == state) == starters
    expect Event.all.filter(event => event.needs == state) == enders
  }
}

test "every script names just the people in its scene, and has no blanks left" {
  event = Event.all[each(0..Event.all.size)]
  scene = Scene { event, lead: :rex, costar: if event.has_costar { :faith } else { none } }
  expect scripts_for(event).size >= event.copies
  for script in scripts_for(event) {
    text = fill_in(script, scene)
    expect text.starts_with("Rex") and not text.contains("$")
    expect text.contains("Faith") == event.has_costar
  }
}

test "each kind of entry is told, and a repeated event is told differently" {
  var bible = Bible()
  bible.record(Scene { event: :disappearance, lead: :faith })
  bible.cut(:odile)
  bible.record(Scene { event: :disappearance, lead: :rex })
  _ = bible.recast(:odile, Fact { who: :odile, state: :dead })
  expect List.filled_by(4, position => narrate(bible, position)) == [
    "Faith goes upstairs to fetch her skis and is not seen again.",
    "Odile is written out and, though dead, is furious.",
    "Rex vanishes into the fog, leaving one glove and a running tab.",
    "Odile returns with an entirely different face. It is never again mentioned that Odile is dead.",
  ]
}

test "a death names each person who's left behind once, and goes in their history" {
  (lover, mourning) = each(
    (
      Character.rex,
      "Thorne is widowed, and will look devastating in black. The romance with Rex is over, even by local standards.",
    ),
    (Character.thorne, "Thorne is widowed, and will look devastating in black."),
  )
  var bible = Bible()
  bible.record(Scene { event: :kiss, lead: lover, costar: :vivica })
  bible.record(Scene { event: :poison, lead: :vivica })
  told = narrate(bible, 1)
  expect told == "Vivica says “Tomorrow I change my will,” sips the soup, and dies. {mourning}"
  expect Character.all.filter(who => biography(bible, who).has(told))
    == Character.all.filter(who => who == :vivica or who == :thorne or who == lover)
}

test "no way of naming who's left behind tells an event of its own" {
  for script in widowings + heartbreaks {
    expect script.contains("$survivor") and events_told_by(script).is_empty()
  }
}

const whereabouts: List<(State, Text)> = [
  (:dead, "still dead"),
  (:missing, "still missing"),
  (:coma, "still in a coma"),
  (:jailed, "still in prison"),
]

// A change of cast may say that someone is back only if they are. A recast has to say where they
// are, by the facts that it leaves.
fn expect_true_whereabouts(bible: Bible, position: Int) {
  (entry, text) = (bible.history[position], narrate(bible, position))
  states = bible.likeness_after(entry.subject(), position + 1).facts.map(fact => fact.state)
  is_gone = states.any(state => state.sidelines)
  is_said_to_be_back = ["return", " back", " home"].any(words => text.contains(words))
  if entry.beat is :cut(_) { expect not is_said_to_be_back }
  :recast(who, canceled) = entry.beat else return
  expect is_said_to_be_back == not is_gone
  for (state, words) in whereabouts { expect text.contains(words) == states.has(state) }
  expect text.starts_with(who.called) and text.contains(" face") and not text.contains("$")
  expect text.ends_with(" It is never again mentioned that {statement(canceled, who)}.")
  expect biography(bible, who).has(text)
}

test "every way of telling a recast says where the character is, whichever fact is canceled" {
  expect whereabouts.map(pair => pair.0) == State.all.filter(state => state.sidelines)
  var bible = Bible()
  bible.record(Scene { event: :arrest, lead: :thorne })
  who = each(Character.odile, :gale, :raven, :thorne, :rex)
  for _ in 0..each(0..6) {
    bible.cut(who)
    expect bible.recast(who, Fact { who, state: :grudge })
  }

  bible.cut(who)
  for canceled in bible.likeness(who).facts {
    var after = copy bible
    expect after.recast(who, canceled)
    for position in 0..after.history.size { expect_true_whereabouts(after, position) }
  }
}

test "no change of cast in any season misplaces anyone" (seed: u32) {
  bible = positions_of(seed).last()?.current.board.bible else panic("no positions")
  for position in 0..bible.history.size { expect_true_whereabouts(bible, position) }
}
