// These try everything that the page offers in a position, and compare it with everything that
// Episode.play takes there.
import test_tabs { BrowserTab, css, role }
import ../helpers { open_tape, saved_tape, store_tape }
import ../rules/board { Pitch }
import ../rules/cast { Character }
import ../rules/continuity { Scene }
import ../rules/episode { Episode, Move }
import ../rules/seats { Writer, you }
import ../sample_seasons { rewound, season_on, tape_of_whims }
import ../story/phrases { statement }

with test_tabs

fn is_taken(episode: Episode, move: Move) -> Bool {
  var trial = copy episode
  trial.play(move) catch _ { return false }
  true
}

// Every scene that these cards could make, with anyone at all as the co-star.
fn imaginable_scenes(hand: [Card], lead: Character) -> List<Scene> {
  hand.filter_map(card => card.as_event()).flat_map(event => if event.has_costar {
    Character.all.filter(costar => costar != lead).map(costar => Scene { event, lead, costar })
  } else {
    [Scene { event, lead }]
  })
}

fn summary_of(pitch: Pitch) -> Text {
  billings = pitch.scenes.map(scene => if scene.costar is some(costar) {
    "{scene.event.title} with {costar.called}"
  } else {
    "{scene.event.title}"
  })

  "{pitch.lead.called}: {billings.join(", then ")}"
}

fn pitches_the_rules_take(episode: Episode) -> List<Text> {
  var taken = Set<Text>()
  for lead in Character.all {
    scenes = imaginable_scenes(episode.hand(you), lead)
    for first in scenes {
      var runs: List<List<Scene>> = [[first]]
      for second in scenes { runs.push([first, second]) }
      for run in runs {
        pitch = Pitch { lead, scenes: run }
        if is_taken(episode, :air(pitch)) { taken.add(summary_of(pitch)) }
      }
    }
  }

  taken.keys().sorted()
}

// Tries each event card that isn't in the draft yet with each co-star, and then takes it back.
fn explore(tab: BrowserTab, hand: [Card], picked: [Int], edit offered: Set<Text>) {
  if not tab.is_disabled("Air it") { offered.add(tab.texts(css(".summary"))[0].cut_text(". ").0) }

  if picked.size == 2 { return }
  for position, card in hand {
    if card is :character(_) or picked.has(position) { continue }
    button = css(".hand li:nth-child({position + 1}) button")
    is_invited = tab.count(css(".hand li:nth-child({position + 1}) .inviting")) == 1
    tab.click(button)
    expect tab.count(css(".refusal")) == if is_invited { 0 } else { 1 }
    if not is_invited { continue }

    costars = tab.count(css(".audition:enabled"))
    for choice in 1..=max(costars, 1) {
      if choice > 1 { tab.click(button) }
      if costars > 0 { tab.click(css(".audition:nth-child({choice} of :enabled)")) }
      explore(tab, hand, picked + [position], edit offered)
      tab.click(button)
    }
  }
}

test "the page lets you air exactly the pitches that the rules take" {
  set_time_limit(5m)

  // These seeds have from no pitches to forty-two, with and without co-stars.
  tape = rewound(tape_of_whims(each(1, 2, 5, 6, 8, 18)), you, :writing, act: 3)
  episode = season_on(tape).current
  tab = open_tape(tape)
  taken = pitches_the_rules_take(episode)
  expect tab.has_text(css(".prompt"), "Writer’s block!") == taken.is_empty()

  var offered = Set<Text>()
  for lead in Character.all {
    for label in ["Play {lead.full_name}", "Extend {lead.called}’s storyline"] {
      if not tab.is_visible(label) { continue }
      tab.click(label)
      explore(tab, episode.hand(you), [], edit offered)
      tab.click("Start over")
    }
  }

  expect offered.keys().sorted() == taken
}

test "the page offers exactly the recastings that the rules take, and makes the one that's picked" {
  set_time_limit(2m)
  tape = rewound(tape_of_whims(each(4, 5, 9, 16)), you, :drawing, act: 3)
  episode = season_on(tape).current
  expect not episode.discarded_characters.is_empty()
  tab = open_tape(tape)
  for who in Character.all {
    taken = episode.board.bible.facts.filter(fact => is_taken(episode, :recast(who, fact)))
    expect tab.count(role(:button, "Recast {who.called}")) == min(taken.size, 1)
    for fact in taken {
      tab.click("Recast {who.called}")
      expect tab.texts(css("fieldset label")) == taken.map(other => statement(other, who))
      tab.click(statement(fact, who))
      tab.click("Recast and take")
      expect saved_tape(tab).episodes[2] == tape.episodes[2] + [Move.recast(who, fact)]
      store_tape(tab, tape)
      tab.reload()
    }
  }
}
