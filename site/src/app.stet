import ./state/game
import ./views/hand { Hand }
import ./views/title { TitleScreen }

view Page() {
  <div class="page dark">
    if game.has_season { <Hand/> } else { <TitleScreen/> }
  </div>
}
