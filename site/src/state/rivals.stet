// Makes Marge's and Sal's moves, at a pace that can be followed.
import ../rules/rival
import ./broadcast
import ./game

task take_turns {
  run while game.is_rivals_turn and not broadcast.is_busy
  restart on game.recorded

  await sleep(600ms)
  game.play(rival.choose_move(game.current))
}

pub fn fast_forward() {
  while game.is_rivals_turn {
    if not game.play(rival.choose_move(game.current)) { return }
  }

  broadcast.catch_up()
}
