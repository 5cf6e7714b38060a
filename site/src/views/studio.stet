// The screen on which an episode is played.
import ./desk { Desk }
import ./piles { Piles }
import ./scoreboard { Scoreboard }
import ./storylines { Storylines }

pub view Studio() {
  <main class="studio">
    <div class="floor">
      <div class="booth"><Scoreboard/></div>
      <Storylines/>
      <Piles/>
    </div>
    <Desk/>
  </main>
}
