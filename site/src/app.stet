import widgets/tooltips
import ./state/game
import ./views/studio { Studio }
import ./views/title { TitleScreen }

view Page() {
  <div class="page dark">
    if game.has_season { <Studio/> } else { <TitleScreen/> }
    <tooltips.Tooltips/>
  </div>
}
