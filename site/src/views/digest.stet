// An episode's recap, laid out as a page of a magazine.
import widgets/toasts
import ../art/portrait { Portrait }
import ../rules/board { Board }
import ../rules/episode { Episode }
import ../story/cliffhangers { cliffhangers, sign_off }
import ../story/episode_titles { title_of }
import ../story/recap { Paragraph, write_recap }
import ../story/transcript { plain_text }

pub view Digest(aired: Episode, earlier: List<Episode>) {
  <article class="digest">
    <header>
      <p class="kicker">"Suds Weekly · As the Deck Turns · Episode {aired.number}"</p>
      <h2>{title_of(aired.board, earlier)}</h2>
    </header>
    <div class="story">
      for position, paragraph in write_recap(aired.board) key position {
        <Passage board={aired.board} paragraph={paragraph}/>
      }
    </div>
    if aired.board.played.is_empty() {
      <p class="lull">"Everyone stares meaningfully for an hour."</p>
    }
    <footer>
      <p class="cliffhangers">{cliffhangers(aired.board).join(" ")}</p>
      <p class="kicker">{sign_off(aired)}</p>
      <button on.click={await copy_out(plain_text(aired, earlier))}>"Copy this recap"</button>
    </footer>
  </article>
}

view Passage(board: Board, paragraph: Paragraph) {
  last = paragraph.lines.last() else return

  <div class="passage">
    <Portrait likeness={board.bible.likeness_after(paragraph.subject, last.entry + 1)}/>
    <p>
      for line in paragraph.lines key line.entry {
        "{line.lead_in} "
        <span class={if line.scene is none { "backstage" } else { "told" }}>
          {line.text}
        </span>
        " "
      }
    </p>
  </div>
}

fn copy_out(text: Text) {
  if await Clipboard.write(text) {
    toasts.show("The recap is on your clipboard.", kind: :success)
  } else {
    toasts.show("This browser wouldn’t copy it.", kind: :error)
  }
}
