// The screen on which an episode is played.
import ./desk { Desk }
import ./piles { Piles }
import ./scoreboard { Scoreboard }
import ./storylines { Storylines }
import ./television { Television }

pub view Studio() {
  <main class="studio">
    <div class="floor">
      <div class="booth"><Television/> <Scoreboard/></div>
      <Storylines/>
      <Piles/>
    </div>
    <Desk/>
  </main>
}
