// The screen on which an episode is played.
import ../state/device
import ./desk { Desk }
import ./piles { Piles }
import ./scoreboard { Scoreboard }
import ./storylines { Storylines }
import ./television { Television }

pub view Studio(on.leave) {
  // A narrow window can't show everything at once, so it moves to the part that matters now.
  task follow_the_turn {
    restart on device.your_step

    if not Window.matches_media("(max-width: 1050px)") { return }
    await next_draw()
    Window.scroll_to(match device.your_step {
      some(:drawing) => "piles"
      some(:writing) => "storylines"
      else => "booth"
    })
  }

  <main class="studio">
    <div class="floor">
      <div class="booth" id="booth"><Television/> <Scoreboard/></div>
      <Storylines/>
      <Piles/>
    </div>
    <Desk on.leave={on.leave()}/>
  </main>
}
