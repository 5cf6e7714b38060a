// The written recap that ends each episode.
import ../rules/board { Board }
import ../rules/cast { Character }
import ../rules/continuity { Scene }
import ./narration { in_rotation, narrate }

const cutaways: List<Text> = [
  "Meanwhile,",
  "Across town,",
  "As thunder rolls,",
  "After a word from our sponsor,",
  "Elsewhere,",
  "As the organ swells,",
  "Not to be outdone,",
]

const follow_ons: List<Text> = [
  "Minutes later,",
  "Before lunch,",
  "Naturally,",
  "That same night,",
  "By Thursday,",
  "Without warning,",
  "After a long close-up,",
  "Inevitably,",
  "Moments afterward,",
]

// `entry` is a place in the bible's history. A line about a change of cast has no scene.
pub data Line { entry: Int, scene: Scene?, lead_in: Text, text: Text }

// The lines in a row that follow one character.
pub data Paragraph { subject: Character, lines: List<Line> }

spec fn lines_of(paragraphs: [Paragraph]) -> [Line] {
  paragraphs.flat_map(paragraph => paragraph.lines)
}

spec fn tells_its_scene(line: Line, board: Board) -> Bool {
  entry = board.bible.history.get(line.entry) else return false
  line.scene == entry.scene() and line.text == narrate(board.bible, line.entry)
}

pub fn write_recap(board: Board) -> List<Paragraph> {
  // Every event on the table has one line, in the order that it was played.
  claim lines_of(result).filter_map(line => line.scene) == board.scenes()

  // So has everyone who was written out or recast along the way.
  claim lines_of(result).map(line => line.entry)
    == range_list(board.first_entry, board.bible.history.size)

  // A line's words were written for its own scene.
  claim every line in lines_of(result) { tells_its_scene(line, board) }

  history = board.bible.history[board.first_entry..]
  var paragraphs = List<Paragraph>()
  for count, entry in history {
    invariant lines_of(paragraphs).map(line => line.entry)
      == range_list(board.first_entry, board.first_entry + count)
    invariant lines_of(paragraphs).filter_map(line => line.scene)
      == history[..count].filter_map(told => told.scene())

    position = board.first_entry + count
    lead_in = lead_in_after(paragraphs, entry.subject())
    line = Line {
      entry: position,
      scene: entry.scene(),
      lead_in,
      text: narrate(board.bible, position),
    }

    add_line(edit paragraphs, entry.subject(), line)
  }

  paragraphs
}

fn lead_in_after(paragraphs: [Paragraph], subject: Character) -> Text {
  last = paragraphs.last() else return "As our story opens,"
  if last.subject != subject { return in_rotation(cutaways, paragraphs.size - 1) }
  in_rotation(follow_ons, paragraphs.sum(paragraph => paragraph.lines.size - 1))
}

fn add_line(edit paragraphs: List<Paragraph>, subject: Character, line: Line) {
  claim lines_of(paragraphs) == lines_of(old paragraphs) + [line]

  if paragraphs.last()?.subject == subject {
    paragraphs[paragraphs.size - 1].lines.push(line)
  } else {
    paragraphs.push(Paragraph { subject, lines: [line] })
  }
}
