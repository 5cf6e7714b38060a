import test_tabs { BrowserTab, css, role }
import ../helpers { open_tape, tape_through }

with test_tabs

// The rivals' strategy has played all three hands up to this move, and it's your draw.
fn open_at(deal: Int, episode: Int, moves: Int) -> BrowserTab {
  var tape = tape_through(episode, deal: deal)
  tape.episodes[episode - 1].truncate(moves)
  tab = open_tape(tape)
  expect tab.is_visible("Draw from the deck")
  tab
}

fn count_in_view(tab: BrowserTab) -> Int {
  desk = tab.bounding_box(css(".desk"))
  tab.bounding_boxes(css(".outcast")).count(box => 0.0 <= box.y and box.y + box.height <= desk.y)
}

test "five discarded characters can be seen and clicked on a laptop, and are counted" {
  tab = open_at(1001, 3, 12)
  tab.resize(1280, 800)
  names: List<Text> = ["Rex", "Thorne", "Dante", "Brick", "Crystal"]
  expect tab.texts(css(".outcast strong")) == names
  expect tab.count(css(".outcast:first-child .tag")) == 6
  expect count_in_view(tab) == 5 and tab.is_visible("5 discarded characters")

  top = tab.bounding_box(css(".deck")).y
  for name in names {
    tab.click("Recast {name}")
    expect tab.is_visible(role(:dialog, "Recast {name}"))
    tab.click("Never mind")
    expect tab.bounding_box(css(".deck")).y == top
  }
}
