import ../rules/bible { Bible }
import ../rules/board { solo }
import ../rules/seats { sal }
import ../sample_seasons { positions_of }

test "an event is judged after the ones that are already in the draft" {
  board = Board(Bible(), :rex)
  draft = Draft {
    lead: :thorne,
    picks: [Pick { position: 0, scene: Scene { event: :arrest, lead: :thorne } }],
  }

  expect draft.refusal(board, :evil_twin) == "Thorne is in prison"
  expect draft.refusal(board, :jailbreak) is none
  expect Draft { lead: :thorne }.refusal(board, :jailbreak) == "Thorne isn’t in prison"
}

test "when no co-star will do, each one's reason is given once" {
  board = Board(Bible(), :vivica).with_pitch(sal, solo(:faith, [:evil_twin, :arrest]))
  expect Draft { lead: :rex }.refusal(board, :wedding)
    == "Vivica is married to Thorne already and Faith is in prison"
  expect Draft { lead: :rex }.refusal(board, :kiss) is none
  expect Draft { lead: :odile }.refusal(board, :wedding) == "Odile is dead"
}

test "the lead's own trouble is named before any co-star's" {
  board = Board(Bible(), :gale)
  expect Draft { lead: :raven }.refusal(board, :wedding) == "Raven is in a coma"
  expect Draft { lead: :rex }.refusal(board, :divorce) == "Rex isn’t married to anyone"
}

expect Draft { lead: :rex }.refusal(Board(Bible(), :rex), :kiss)
  == "there’s nobody else on the table to co-star"

fn refusal_alone(lead: Character, event: Event) -> Text? {
  Draft { lead }.refusal(Board(Bible(), lead), event)
}

test "with nobody to co-star, a fact that would rule the event out anyway is still named" {
  expect refusal_alone(:rex, :divorce) == "Rex isn’t married to anyone"
  expect refusal_alone(:rex, :blackmail) == "Rex holds no grudge"
  expect refusal_alone(:raven, :slap) == "Raven is in a coma"
  expect refusal_alone(:vivica, :wedding) == "Vivica is married to Thorne already"
  expect refusal_alone(:thorne, :wedding) == "Thorne is married to Vivica already"
  expect refusal_alone(:vivica, :takeover) == "there’s nobody else on the table to co-star"
  expect refusal_alone(:thorne, :divorce) is none
}

test "in any position, a refusal gives every co-star's objection and nothing else" (
  seed: u32,
  turn: u8,
) {
  positions = positions_of(seed)
  board = positions[turn % positions.size].current.board
  for lead in Character.all {
    for event in Event.all {
      words = Draft { lead }.refusal(board, event) else continue
      reasons = Draft { lead }.auditions(board, event).filter_map(audition => audition.objection)
      if reasons.is_empty() {
        expect words.starts_with(lead.called) or words.starts_with("there’s nobody else")
        continue
      }

      given = words.replace(" and ", ", ").split_text(", ").list()
      expect given.size == Set.of(reasons).size and reasons.all(reason => given.has(reason))
    }
  }
}
