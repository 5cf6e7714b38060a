// A whole recap as plain text, to paste somewhere else.
import ../rules/episode { Episode }
import ./cliffhangers { cliffhangers, sign_off }
import ./episode_titles { title_of }
import ./recap { write_recap }

// `earlier` has the season's episodes before this one.
pub fn plain_text(episode: Episode, earlier: [Episode]) -> Text {
  title = title_of(episode.board, earlier)
  var parts: List<Text> = ["As the Deck Turns, episode {episode.number}: {title}"]
  for paragraph in write_recap(episode.board) {
    parts.push(paragraph.lines.map(line => "{line.lead_in} {line.text}").join(" "))
  }

  parts.push("{cliffhangers(episode.board).join(" ")} {sign_off(episode)}")
  parts.join("\n\n")
}
