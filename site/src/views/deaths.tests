// These follow a death from the desk's preview to the table.
import test_tabs { BrowserTab, css, wait }
import ../helpers { click_each, open_tape, saved_tape }
import ../rules/board { Board }
import ../rules/cast { Character }
import ../rules/continuity { Scene }
import ../rules/facts { Fact, State }
import ../sample_seasons { season_on }
import ../state/draft { Draft }
import ../state/tape { Tape }

with test_tabs

fn drafting(seed: Int, lead: Character) -> BrowserTab {
  tab = open_tape(Tape { seed, episodes: [[]] })
  click_each(tab, ["Draw from the deck", "Extend {lead.called}’s storyline"])
  tab
}

fn saved_board(tab: BrowserTab) -> Board { season_on(saved_tape(tab)).current.board }

fn states_of(board: Board, who: Character) -> List<State> {
  board.bible.likeness(who).facts.map(fact => fact.state)
}

test "poisoning Vivica frees Thorne, and canceling her death doesn't undo that" {
  tab = drafting(101, :vivica)
  tab.click("Play Poisoned")
  expect tab.texts(css(".outcome .tag")) == ["Dead"]
  tab.click("Air it")
  expect tab.texts(css(".wrapped .worth > *")) == ["3 ★", "You", "for keeps"]
  expect tab.texts(css(".outcast:last-child .tag")) == ["Dead", "Grudge"]
  expect tab.has_text(css(".caption"), "Thorne is widowed")

  var board = saved_board(tab)
  expect states_of(board, :thorne) == [State.secret]
  expect Scene { event: :wedding, lead: :thorne, costar: :faith }.conflict(board.bible.facts)
    is none
  expect board.recast(:vivica, Fact { who: :vivica, state: :dead })
  expect states_of(board, :vivica) == [State.grudge]
}

test "a death ends a marriage even if the same pitch undoes it" {
  tab = drafting(182, :vivica)
  click_each(tab, ["Play Poisoned", "Play Back from the Dead"])
  expect tab.texts(css(".outcome")) == ["Leaves Vivica: no facts at all"]
  tab.click("Air it")
  expect tab.texts(css(".worth > *")) == ["9 ★", "You"] and tab.count(css(".wrapped")) == 0
  expect tab.count(css(".storyline .tag")) == 0 and tab.has_text(css(".caption"), "Thorne")

  board = saved_board(tab)
  expect states_of(board, :vivica).is_empty()
  expect Draft { lead: :vivica }.refusal(board, :divorce) == "Vivica isn’t married to anyone"
}

test "poisoning Crystal ends her romance, and nobody else's marriage" {
  tab = drafting(206, :crystal)
  tab.click("Play Inheritance")
  expect tab.texts(css(".outcome .tag")) == ["Loves Dante", "Rich"]
  tab.click("Play Poisoned")
  expect tab.texts(css(".outcome .tag")) == ["Dead"]
  tab.click("Air it")
  expect tab.texts(css(".wrapped .worth > *")) == ["4 ★", "You", "for keeps"]
  expect not tab.has_text(css(".caption"), "Dante")
  wait(4s)
  expect tab.has_text(css(".caption"), "Poisoned!") and tab.has_text(css(".caption"), "Dante")

  board = saved_board(tab)
  expect states_of(board, :dante).is_empty()
  expect board.bible.facts.has(Fact { who: :vivica, state: :married, partner: :thorne })
}
