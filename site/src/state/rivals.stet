// Makes the rivals' moves, at a pace that can be followed.
import ../rules/rival
import ./broadcast
import ./game
import ./save

task take_turns {
  run while game.is_rivals_turn and not broadcast.is_busy
  restart on save.recorded

  await sleep(600ms)
  if game.rival is some(who) { game.play(rival.choose_move(game.current, who)) }
}

pub fn fast_forward() {
  while game.rival is some(who) {
    if not game.play(rival.choose_move(game.current, who)) { return }
  }

  broadcast.catch_up()
}
