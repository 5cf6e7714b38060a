import ../rules/bible { Bible }

test "an event is judged after the ones that are already in the draft" {
  board = Board(Bible(), :rex)
  draft = Draft {
    lead: :thorne,
    picks: [Pick { position: 0, scene: Scene { event: :arrest, lead: :thorne } }],
  }

  expect draft.refusal(board, :evil_twin) == "Thorne is in prison"
  expect draft.refusal(board, :jailbreak) is none
  expect Draft { lead: :thorne }.refusal(board, :jailbreak) == "Thorne isn’t in prison"
}

test "when no co-star will do, each one's reason is given once" {
  scenes = [Event.evil_twin, Event.arrest].map(event => Scene { event, lead: :faith })
  board = Board(Bible(), :vivica).with_pitch(:sal, Pitch { lead: :faith, scenes })
  expect Draft { lead: :rex }.refusal(board, :wedding)
    == "Vivica is married to Thorne already and Faith is in prison"
  expect Draft { lead: :rex }.refusal(board, :kiss) is none
  expect Draft { lead: :odile }.refusal(board, :wedding) == "Odile is dead"
}

test "the lead's own trouble is named before any co-star's" {
  board = Board(Bible(), :gale)
  expect Draft { lead: :raven }.refusal(board, :wedding) == "Raven is in a coma"
  expect Draft { lead: :rex }.refusal(board, :divorce) == "Rex isn’t married to anyone"
}

expect Draft { lead: :rex }.refusal(Board(Bible(), :rex), :kiss)
  == "there’s nobody else on the table to co-star"
