// Each writer's ratings, and what they last did.
import ../rules/writers { Writer }
import ../state/game

pub view Scoreboard() {
  <ul class="scoreboard" aria-label="Ratings">
    for writer in Writer.all {
      <li
        data-writer={writer.name}
        aria-current={game.current.step != :over and game.current.writer() == writer}
      >
        <strong>{writer.called}</strong>
        <small>
          {game.current.hand(writer).size.with_noun("card", "cards")}
          if game.current.number > 1 { " · {game.playback.season.banked(writer)} ★ banked" }
        </small>
        <b class="score">"{game.current.ratings(writer)} ★"</b>
        <p class="last-turn" aria-live="polite">{game.playback.last_turns.get(writer) else ""}</p>
      </li>
    }
  </ul>
}
