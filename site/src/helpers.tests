// Helpers that open the page, and read or write its save.
import json
import test_tabs { BrowserTab, TabStorageArea, becomes_true, open_tab }
import ./rules/seats { Seat, usual_seats }
import ./sample_seasons { usual_seed }
import ./state/tape { Tape }

// The page saves in the first of these areas, and also reads what older versions left in the
// second. They're written out again here, so that the tests fail if the page stops finding people's
// saves.
pub const save_area = TabStorageArea.unsent
pub const older_area = TabStorageArea.local
const save_key = "season"

pub fn saved_text(tab: BrowserTab) -> Text? { tab.stored(save_area, save_key) }

pub fn saved_tape(tab: BrowserTab) -> Tape { json.decode<Tape>(saved_text(tab) else "") }

// The page takes this for another tab's save.
pub fn store_save(tab: BrowserTab, text: Str, is_heard: Bool = true) {
  tab.store(save_area, save_key, text, is_heard: is_heard)
}

pub fn store_tape(tab: BrowserTab, tape: Tape) { store_save(tab, json.encode(tape)) }

pub fn open_save(text: Str, area: TabStorageArea = save_area) -> BrowserTab {
  tab = open_tab("/")
  tab.store(area, save_key, text)
  tab.reload()
  tab
}

pub fn open_tape(tape: Tape) -> BrowserTab { open_save(json.encode(tape)) }

pub fn open_older_save(tape: Tape) -> BrowserTab { open_save(json.encode(tape), area: older_area) }

pub fn open_season(seats: List<Seat> = usual_seats) -> BrowserTab {
  open_tape(Tape { seed: usual_seed, seats, episodes: [[]] })
}

// Marge then marries Faith to Rex and jails her, and Sal leaves Gale with a secret.
pub fn pass_first_turn(tab: BrowserTab) {
  tab.click("Draw from the deck")
  tab.click("Skip to discard")
  tab.click("Discard Flashback")
  expect becomes_true(1m, () => tab.is_visible("Draw from the deck"))
}

pub fn click_each(tab: BrowserTab, labels: [Str]) {
  for label in labels { tab.click(label) }
}
