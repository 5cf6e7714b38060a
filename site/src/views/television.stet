// The set on which each scene plays as it's aired.
import icons { Icon }
import ../art/emblems { Emblem, hue_of }
import ../art/portrait { Portrait }
import ../rules/bible { Entry }
import ../state/broadcast
import ../state/game
import ../story/narration { narrate }

pub view Television() {
  <section class="television" aria-label="On the air" aria-live="polite">
    if broadcast.on_screen is some(position) {
      <Shot key={position} position={position}/>
    } else {
      <Titles/>
    }
  </section>
}

view Shot(position: Int) {
  entry = game.bible.history[position]
  who = entry.subject()
  after = game.bible.likeness_after(who, position + 1)

  match entry.beat {
    :scene(scene) => <div class="screen hue-{hue_of(scene.event).name}">
      <Portrait likeness={after}/>
      <Emblem card={scene.event}/>
      if scene.costar is some(costar) {
        <Portrait likeness={game.bible.likeness_after(costar, position + 1)}/>
      }
    </div>
    :recast(_, _) => <div class="screen">
      <Portrait likeness={game.bible.likeness_after(who, position)}/>
      <span class="emblem"><Icon name={icons.move_right}/></span>
      <Portrait likeness={after}/>
    </div>
    :cut(_) => <div class="screen hue-dead">
      <Portrait likeness={after}/>
      <span class="emblem"><Icon name={icons.log_out}/></span>
    </div>
  }
  <p class="caption"><b>{headline(entry)}</b> " {narrate(game.bible, position)}"</p>
}

fn headline(entry: Entry) -> Text {
  match entry.beat {
    :scene(scene) => "{scene.event.title}!"
    :recast(_, _) => "Recast!"
    :cut(_) => "Written out!"
  }
}

view Titles() {
  <div class="screen">
    <svg
      class="harbor"
      viewBox="0 0 300 150"
      preserveAspectRatio="xMidYMid slice"
      aria-hidden="true"
    >
      <circle cx="215" cy="112" r="30" fill="#ffe3a3"/>
      <rect y="112" width="300" height="38" fill="#4a1a55"/>
      <path
        d="M185 119h60M195 127h42M204 135h22"
        stroke="#ffcf8a"
        stroke-width="2"
        stroke-linecap="round"
      />
      <path class="beam" d="M40 55L300 20V75Z" fill="#fff3"/>
      <path
        d="M0 150V100L31 96L35 60H32V57H35V51L40 45L45 51V57H48V60H45L49 97L72 102L84 122L112 150Z"
        fill="#1c0a1e"
      />
      <path d="M140 114h26l-5 6h-17ZM152 112V90L165 112ZM150 112V96L141 112Z" fill="#1c0a1e"/>
    </svg>
    <span class="logo">"As the Deck Turns"</span>
  </div>
  <p class="caption">
    <b>"Episode {game.current.number}."</b>
    " Like cards through a shuffle, so are the days of Port Regret…"
  </p>
}
