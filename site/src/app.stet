import widgets/dialog
import widgets/tooltips
import ./state/game
import ./views/masthead { Masthead }
import ./views/studio { Studio }
import ./views/title { TitleScreen }

view Page() {
  <div class="page dark">
    if game.has_season {
      <Masthead/>
      <Studio/>
    } else {
      <TitleScreen/>
    }
    <dialog.ConfirmDialog/>
    <tooltips.Tooltips/>
  </div>
}
