// Each writer's ratings, and what they last did.
import ../state/game

pub view Scoreboard() {
  <ul class="scoreboard" aria-label="Ratings">
    for writer in game.seats.writers() {
      <li
        data-writer={writer}
        aria-current={game.current.step != :over and game.current.writer() == writer}
      >
        <div class="who">
          <strong>{game.seats.name_of(writer)}</strong>
          <small>
            {game.current.hand(writer).size.with_noun("card", "cards")}
            if game.current.number > 1 { " · {game.playback.season.banked(writer)} ★ banked" }
          </small>
        </div>
        <b class="score">"{game.current.ratings(writer)} ★"</b>
        <p class="last-turn" aria-live="polite">{game.playback.last_turns.get(writer) else ""}</p>
      </li>
    }
  </ul>
}
