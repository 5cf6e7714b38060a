import test_tabs { BrowserTab, wait }
import ../helpers { open_tape }
import ./tape { Tape }

type FakeSpeaker { is_allowed: Bool }

FakeSpeaker is Speaker {
  fn is_allowed(self) -> Bool { @is_allowed }
  fn play(self, _chords: [List<Int>]) {}
}

// With the organ left on, the page opens as the rivals air four scenes and write Raven out.
fn watch_the_rivals() {
  tab = open_tape(Tape { seed: 3, episodes: [[:draw, :discard(:event(:flashback))]] })
  tab.store(:local, "organ", "true")
  wait(1m)
  expect tab.is_visible("Draw from the deck")
}

test "the organ plays a sting for each entry"
    with test_tabs, Speaker = FakeSpeaker { is_allowed: true } {
  watch_the_rivals()
  expect Speaker.play.calls.size == 5
}

// The browser would save those notes up, and play them all at once later.
test "the organ plays nothing until the browser allows sound"
    with test_tabs, Speaker = FakeSpeaker { is_allowed: false } {
  watch_the_rivals()
  expect Speaker.play.calls.size == 0
}
