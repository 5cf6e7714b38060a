// What an episode is called.
import ../rules/board { Board }
import ../rules/continuity { Scene }
import ../rules/episode { Episode }
import ../rules/events { Event }

// In a title's form, $lead stands for a name.
table form_of(event: Event) -> Str {
  :kiss or :wedding or :elopement            => "To Have and to Hold $lead"
  :jilted or :divorce                        => "$lead’s Heart, Contested"
  :inheritance or :blackmail or :takeover    => "The Price of $lead"
  :dark_secret or :secret_baby or :flashback => "What $lead Knew"
  :slap or :revenge                          => "Hell Hath No $lead"
  :evil_twin or :unmasking or :framed        => "One $lead Too Many"
  :amnesia or :washed_ashore                 => "A Stranger Called $lead"
  :staircase or :awakening                   => "While $lead Was Sleeping"
  :disappearance or :abduction or :jailbreak => "Gone with the $lead"
  :entrance                                  => "Guess Who’s $lead"
  :arrest or :witness                        => "The People v. $lead"
  :poison or :clifftop or :funeral           => "Requiem for $lead"
  :resurrection                              => "$lead Only Lives Twice"
}

// `earlier` has the season's episodes before this board's.
pub fn title_of(board: Board, earlier: [Episode]) -> Text {
  var used = List<Text>()
  for episode in earlier {
    if namesake(episode.board.scenes(), used) is some(scene) { used.push(form_of(scene.event)) }
  }

  scene = namesake(board.scenes(), used) else return "Dead Air"
  form_of(scene.event).replace("$lead", scene.lead.called)
}

// The scene that an episode is named after, once these forms of title have been used.
fn namesake(scenes: [Scene], used: [Text]) -> Scene? {
  claim (result is none) == scenes.is_empty()

  // A form is repeated only if every scene would repeat one.
  claim if result is some(named) and used.has(form_of(named.event)) {
    every scene in scenes { used.has(form_of(scene.event)) }
  }

  // No scene that's as fresh is rated higher.
  claim if result is some(named) {
    scenes.has(named) and every scene in scenes {
      if used.has(form_of(scene.event)) == used.has(form_of(named.event)) {
        scene.event.ratings <= named.event.ratings
      }
    }
  }

  fresh = scenes.filter(scene => not used.has(form_of(scene.event)))
  if fresh.max_by(scene => scene.event.ratings) is some(best) { return best }
  scenes.max_by(scene => scene.event.ratings)
}
