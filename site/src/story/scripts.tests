import ../rules/cast { Character }
import ../rules/facts { State }

// The words by which a reader knows each event. A new script needs one of its event's.
table giveaways(event: Event) -> List<Text> {
  :kiss          => ["in love", "kiss", "their lips"]
  :wedding       => ["marries", "weds", "exchange vows"]
  :elopement     => [" elope"]
  :jilted        => ["left at the altar by", "is jilted by"]
  :divorce       => ["divorce"]
  :inheritance   => ["inherits", "will reading"]
  :blackmail     => ["blackmails", "some negatives"]
  :takeover      => ["loses the company", "fortune over to"]
  :dark_secret   => ["no one must know", "burns a letter", "locks the east wing"]
  :secret_baby   => ["secret baby", "secret child"]
  :slap          => ["is slapped by", "takes a slap"]
  :evil_twin     => ["have an evil twin", "waves at a mirror", "two places at once"]
  :unmasking     => ["unmasks", "evil twin on a rooftop"]
  :amnesia       => ["forgets everything", "gets amnesia", "develops a rare amnesia"]
  :flashback     => ["remembers", "regains"]
  :staircase     => ["into a coma", "lands in a coma"]
  :awakening     => ["wakes", "comes out of", "sits up", "is roused"]
  :disappearance => ["not seen again", "vanishes"]
  :abduction     => ["aliens", "flying saucer"]
  :entrance      => ["returns, flinging", "Miss me?"]
  :washed_ashore => ["ashore", "on the beach"]
  :arrest        => ["jailed after confessing", "goes to prison"]
  :framed        => ["jailed for the crimes of", "lineup"]
  :revenge       => ["takes revenge on", "gets even with"]
  :witness       => ["surprise witness", "is cleared"]
  :jailbreak     => ["escapes from prison", "cell wall"]
  :poison        => ["poisoned", "sips the soup"]
  :clifftop      => ["Certain Death Point", "clifftop"]
  :funeral       => ["declared dead", "pronounced dead"]
  :resurrection  => ["back from the dead", "found alive"]
}

// The events that a reader would take these words to tell.
pub fn events_told_by(text: Str) -> List<Event> {
  Event.all.filter(event => giveaways(event).any(words => text.contains(words)))
}

test "every script tells its own event and no other, whoever leads" {
  lead = Character.all[each(0..Character.all.size)]
  wrong_words = if lead.pronouns == :she { [" he ", " his "] } else { [" she ", " her "] }
  for event in Event.all {
    costar: Character = if lead == :faith { :rex } else { :faith }
    scene = Scene { event, lead, costar: if event.has_costar { costar } else { none } }
    for script in scripts_for(event) {
      text = fill_in(script, scene)
      expect events_told_by(text) == [event]
      expect not wrong_words.any(word => text.contains(word))
    }
  }
}

// What a reader takes each event to leave its lead with, and to have put an end to.
const stories: List<(State, List<Event>, List<Event>)> = [
  (:dead, [:poison, :clifftop, :funeral], [:resurrection]),
  (:missing, [:disappearance, :abduction, :jailbreak], [:entrance, :washed_ashore, :funeral]),
  (:coma, [:staircase], [:awakening]),
  (:jailed, [:arrest, :framed, :revenge], [:witness, :jailbreak]),
  (:amnesia, [:amnesia, :washed_ashore], [:flashback]),
  (:secret, [:dark_secret, :flashback], [:secret_baby, :arrest]),
  (:rich, [:inheritance, :blackmail], [:takeover, :poison]),
  (:grudge, [:jilted, :takeover, :slap], [:blackmail, :revenge, :clifftop]),
  (:twin, [:evil_twin], [:unmasking, :framed]),
  (:in_love, [:kiss], [:elopement, :jilted]),
  (:married, [:wedding, :elopement], [:divorce]),
]

test "each card records what its scripts say has happened" {
  expect stories.map(story => story.0) == State.all
  for (state, starters, enders) in stories {
    expect Event.all.filter(event => event.gives == state) == starters
    expect Event.all.filter(event => event.needs == state) == enders
  }
}

test "every script names just the people in its scene, and has no blanks left" {
  event = Event.all[each(0..Event.all.size)]
  scene = Scene { event, lead: :rex, costar: if event.has_costar { :faith } else { none } }
  expect scripts_for(event).size >= event.copies
  for script in scripts_for(event) {
    text = fill_in(script, scene)
    expect text.starts_with("Rex") and not text.contains("$")
    expect text.contains("Faith") == event.has_costar
  }
}
