import widgets/dialog
import widgets/toasts
import ./state/game
import ./state/save
import ./state/speaker { Speaker, WebAudio }
import ./views/masthead { Masthead }
import ./views/new_season { NewSeason }
import ./views/studio { Studio }
import ./views/title { TitleScreen }
import ./views/wrap_party { WrapParty }

with Speaker = WebAudio {}

// This throws away whatever is saved, so no screen may call it until you've agreed.
claim before save.replace_season(_) { dialog.confirm returned true }

// Notes that the browser held back would all sound at once later.
claim before WebAudio.play(_) { WebAudio.is_allowed returned true }

view Page() {
  <div class="page dark">
    if game.has_season {
      <Masthead/>
      <EpisodeScreens key={(save.recorded.seed, game.current.number)}/>
    } else {
      <TitleScreen/>
    }
    <NewSeason/>
    <dialog.ConfirmDialog/>
    <toasts.ToastList/>
  </div>
}

// The table stays up when an episode ends, so that you can see how it did.
view EpisodeScreens() {
  var is_reading = false

  if @is_reading { <WrapParty/> } else { <Studio on.leave={@is_reading = true}/> }
}
