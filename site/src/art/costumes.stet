// A costume belongs to the role and not to the actor. It's how viewers know who this is meant to
// be.
import ../rules/cast { Character }

// The colors of the backdrop, the jacket and the shirt.
pub table colors_of(who: Character) -> (Literal, Literal, Literal) {
  :vivica  => ("#e9a8c9", "#8e1b5b", "#f6d98a")
  :thorne  => ("#a9c3e8", "#232338", "#ffffff")
  :brick   => ("#9fdcd2", "#f8fbfb", "#2f9c95")
  :crystal => ("#d3b8f0", "#ee6fa5", "#ffe6f0")
  :dante   => ("#f0b184", "#f7efe0", "#8a4a2b")
  :faith   => ("#f3e2a2", "#26222e", "#ffffff")
  :rex     => ("#e58f6c", "#8a5a34", "#f8f1e3")
  :lacey   => ("#a5d8f3", "#f2b90f", "#27407a")
  :gale    => ("#8fcadb", "#1d3461", "#f3ede0")
  :odile   => ("#c5b3d6", "#1f1824", "#6f2c8f")
  :chase   => ("#b4c7b0", "#c2a06a", "#39404d")
  :raven   => ("#f29b9b", "#b3122f", "#f6d98a")
}

pub view Clothes(who: Character) {
  live colors = colors_of(who)

  <path d="M8 100L12 82Q14 78 22 77L41 73Q50 82 59 73L78 77Q86 78 88 82L92 100Z" fill={@colors.1}/>
  <path d="M41 73Q50 82 59 73L62 74L50 100L38 74Z" fill={@colors.2}/>
  <path d="M38 74L32 84L38 86L36 90L50 100L64 90L62 86L68 84L62 74L50 100Z" fill="#0003"/>
}

pub view Accessory(who: Character) {
  match who {
    :vivica => {
      <path
        d="M37 21L35 10L43 16L50 6L57 16L65 10L63 21Q50 17 37 21Z"
        fill="#f4c542"
        stroke="#a87b12"
      />
      <Pearls/>
    }
    :thorne => <path d="M41 76L59 85V76L41 85Z" fill="#c0223b"/>
    :brick => {
      <path d="M30 32Q50 22 70 32" fill="none" stroke="#e9eef2" stroke-width="3"/>
      <circle cx="58" cy="26" r="4.5" fill="#556" stroke="#e9eef2" stroke-width="5"/>
    }
    :crystal => <path
      d="M33 19H67V22Q66 29 59 29Q53 29 52 22H48Q47 29 41 29Q34 29 33 22Z"
      fill="#3b2140"
      stroke="#fff"
    />
    :dante => <path
      d="M40 72Q50 79 60 72L61 77L54 82L60 92L50 85L44 90L46 82L39 77Z"
      fill="#c0223b"
    />
    :faith => {
      <path
        d="M50 11C24 11 22 40 17 82L33 76C27 56 30 34 36 28H64C70 34 73 56 67 76L83 82C78 40 76 11 50 11Z"
        fill="#26222e"
      />
      <path d="M30 37Q31 20 50 20Q69 20 70 37Q50 23 30 37Z" fill="#fff"/>
    }
    :rex => {
      <path d="M33 27L36 7Q43 4 50 9Q57 4 64 7L67 27Z" fill="#f5ead2"/>
      <path d="M12 18Q24 28 50 24Q76 28 88 18Q84 35 50 32Q16 35 12 18Z" fill="#e0cda6"/>
      <path d="M34 22H66" stroke="#6b3c22" stroke-width="4"/>
    }
    :lacey => {
      <path d="M72 82L77 100" stroke="#251b26" stroke-width="5"/>
      <circle cx="71" cy="77" r="7" fill="#c0223b"/>
    }
    :gale => {
      <path d="M30 27L22 16Q50 0 78 16L70 27Z" fill="#fff"/>
      <path d="M29 25H71L72 31Q50 38 28 31Z" fill="#1d3461"/>
      <circle cx="50" cy="19" r="4" fill="#f4c542"/>
    }
    :odile => {
      <path
        d="M30 26Q30 6 52 8Q68 9 70 21Q92 19 93 24Q80 32 50 33Q20 42 7 37Q10 30 30 26Z"
        fill="#1f1824"
      />
      <path d="M62 20Q68 2 86 3Q80 18 62 20Z" fill="#9a4cc4"/>
      <Pearls/>
    }
    :chase => {
      <path d="M31 26L35 9Q50 14 65 9L69 26L83 29Q50 39 17 29Z" fill="#5b5148"/>
      <path d="M32 24H68" stroke="#251b26" stroke-width="4"/>
    }
    :raven => {
      <circle
        cx="69"
        cy="28"
        r="5"
        fill="#f4c542"
        stroke="#fff"
        stroke-width="7"
        stroke-dasharray="0 6.28"
        stroke-linecap="round"
      />
    }
  }
}

view Pearls() {
  <path
    d="M40 74Q50 88 60 74"
    fill="none"
    stroke="#fff"
    stroke-width="3.4"
    stroke-dasharray="0 3.6"
    stroke-linecap="round"
  />
}
