// A character's head shot, which shows every fact that's true of them.
import ../rules/bible { Likeness }
import ../rules/facts { State }
import ./costumes { Accessory, Clothes, colors_of }
import ./faces { Face, face_of }

const ink: Literal = "#2a1622"

pub view Portrait(likeness: Likeness) {
  live face = face_of(likeness.who, likeness.actor)
  live states = likeness.facts.map(fact => fact.state)

  <svg class="portrait" viewBox="0 0 100 100" aria-hidden="true">
    <rect width="100" height="100" fill={colors_of(likeness.who).0}/>
    <circle cx="50" cy="46" r="42" fill="#fff5"/>
    for state in @states { <Behind state={state} face={@face}/> }
    <g class.departed={@states.has(:dead)} class.faded={@states.has(:missing)}>
      <path class="hair" d={@face.hairdo.back} fill={@face.dye.color} stroke="#0003"/>
      <path d="M42 60H58L60 82H40Z" fill={@face.skin.shade}/>
      <Clothes who={likeness.who}/>
      <path class="face" d={@face.jaw.outline} fill={@face.skin.color}/>
      <path d={@face.whiskers.outline} fill={@face.dye.color}/>
      <path d="M50 46L47.5 53Q50 55 53 53Z" fill={@face.skin.shade}/>
      <path d={@face.hairdo.front} fill={@face.dye.color}/>
      <Expression states={@states} wears_makeup={likeness.who.pronouns == :she}/>
      <Accessory who={likeness.who}/>
    </g>
    for state in @states { <InFront state={state}/> }
  </svg>
}

view Expression(states: List<State>, wears_makeup: Bool) {
  live is_angry = states.has(:grudge)
  live brows = if @is_angry {
    "M37 37L47 41M53 41L63 37"
  } else {
    "M37 40Q41 37 46 39M54 38Q59 34 63 38"
  }

  live lips = if @is_angry {
    "M44 62Q50 56 56 62Q50 63 44 62Z"
  } else {
    "M44 60Q48 58 50 59Q52 58 56 59.5Q51 66 44 60Z"
  }

  <g fill="none" stroke={ink} stroke-width="1.5" stroke-linecap="round">
    <path d={@brows}/>
    for x in [42, 58] {
      if states.has(:dead) {
        <path d="M{x - 3} 42l6 6m0 -6l-6 6"/>
      } else if states.has(:coma) {
        <path d="M{x - 4} 45q4 3 8 0"/>
      } else {
        <path d="M{x - 5} 45q5 -5 10 0q-5 4.5 -10 0" fill="#fff" stroke="none"/>
        <circle
          cx={if states.has(:secret) { x + 2 } else { x }}
          cy="44.8"
          r="2.1"
          fill={ink}
          stroke="none"
        />
        <path d="M{x - 5} 45q5 -5 10 0" stroke-width={if wears_makeup { 1.8 } else { 0.9 }}/>
      }
    }
  </g>
  <path d={@lips} fill={if wears_makeup { "#c4183c" } else { "#8f4a42" }}/>
}

view Behind(state: State, face: Face) {
  match state {
    :coma => <rect x="10" y="16" width="80" height="62" rx="14" fill="#fff"/>
    :twin => <g transform="translate(-19 12) scale(0.7)" fill="#3a1c47">
      <path d={face.hairdo.back}/>
      <path d={face.jaw.outline}/>
      <path d="M42 60H58V74L88 82V130H12V82L42 74Z"/>
      <path
        d="M36 41L47 46L38 48ZM64 41L53 46L62 48ZM41 57Q50 62 59 57Q50 68 41 57Z"
        fill="#ff5d73"
      />
    </g>
    else => {}
  }
}

view InFront(state: State) {
  match state {
    :dead => <ellipse
      cx="50"
      cy="8"
      rx="19"
      ry="4.5"
      fill="none"
      stroke="#ffd53d"
      stroke-width="3"
    />
    :missing => <text x="50" y="76" font-size="72" fill={ink}>"?"</text>
    :coma => <path
      d="M0 90H30L35 82L42 98L49 76L55 90H100"
      fill="none"
      stroke="#19d98b"
      stroke-width="3"
    />
    :jailed => <path
      d="M10 0V100M30 0V100M50 0V100M70 0V100M90 0V100M0 80H100"
      stroke="#3b3d4a"
      stroke-width="3.5"
    />
    :amnesia => {
      <path d="M30 30L68 24L70 32L30 38Z" fill="#fff" stroke="#cbbfb5"/>
      <text x="88" y="44" font-size="24" fill={ink}>"?"</text>
    }
    :rich => {
      <circle cx="15" cy="86" r="9" fill="#f4c542" stroke="#a87b12"/>
      <text x="15" y="91" font-size="14" fill="#6b4a00">"$"</text>
    }
    :in_love => <path d="M86 73C69 62 79 49 86 58C93 49 103 62 86 73Z" fill="#e81f55"/>
    :married => <g fill="none" stroke="#ffd53d" stroke-width="2.5">
      <circle cx="80" cy="88" r="5.5"/>
      <circle cx="88" cy="88" r="5.5"/>
    </g>
    :secret | :grudge | :twin => {}
  }
}
