// The event cards. Each is like a domino: it uses up the fact that it needs, and leaves the one
// that it gives. It can't happen to a lead who is in the state `unless`.
import json { Json }
import ./facts { State }

pub table Event | title: Str | needs: State? | gives: State? | unless: State? | has_costar: Bool
    | ratings: Int | copies: Int {
  kiss          | "Stolen Kiss"        | none     | :in_love | :grudge  | true  | 1 | 4
  wedding       | "Wedding"            | none     | :married | none     | true  | 2 | 3
  elopement     | "Elopement"          | :in_love | :married | none     | true  | 3 | 2
  jilted        | "Jilted"             | :in_love | :grudge  | none     | true  | 3 | 2
  divorce       | "Divorce"            | :married | none     | none     | true  | 3 | 3
  inheritance   | "Inheritance"        | none     | :rich    | none     | false | 1 | 3
  blackmail     | "Blackmail"          | :grudge  | :rich    | :amnesia | true  | 3 | 2
  takeover      | "Hostile Takeover"   | :rich    | :grudge  | none     | true  | 3 | 2
  dark_secret   | "Dark Secret"        | none     | :secret  | :amnesia | false | 1 | 3
  secret_baby   | "Secret Baby"        | :secret  | none     | :amnesia | false | 3 | 2
  slap          | "The Slap"           | none     | :grudge  | none     | true  | 1 | 2
  evil_twin     | "Evil Twin"          | none     | :twin    | none     | false | 1 | 3
  unmasking     | "Twin Unmasked"      | :twin    | none     | none     | false | 3 | 1
  amnesia       | "Amnesia"            | none     | :amnesia | none     | false | 1 | 3
  flashback     | "Flashback"          | :amnesia | :secret  | none     | false | 3 | 3
  staircase     | "Nasty Fall"         | none     | :coma    | none     | false | 1 | 2
  awakening     | "Miracle Recovery"   | :coma    | none     | none     | false | 4 | 4
  disappearance | "Vanishes"           | none     | :missing | none     | false | 1 | 2
  abduction     | "Alien Abduction"    | none     | :missing | none     | false | 2 | 1
  entrance      | "Dramatic Return"    | :missing | none     | none     | false | 4 | 2
  washed_ashore | "Washed Ashore"      | :missing | :amnesia | none     | false | 4 | 2
  arrest        | "Arrested"           | :secret  | :jailed  | none     | false | 3 | 2
  framed        | "Framed"             | :twin    | :jailed  | none     | false | 3 | 1
  revenge       | "Revenge"            | :grudge  | :jailed  | :amnesia | true  | 3 | 2
  witness       | "Surprise Witness"   | :jailed  | none     | none     | false | 4 | 2
  jailbreak     | "Jailbreak"          | :jailed  | :missing | none     | false | 4 | 2
  poison        | "Poisoned"           | :rich    | :dead    | none     | false | 3 | 1
  clifftop      | "Clifftop Quarrel"   | :grudge  | :dead    | none     | true  | 3 | 1
  funeral       | "Empty Casket"       | :missing | :dead    | none     | false | 3 | 1
  resurrection  | "Back from the Dead" | :dead    | none     | none     | false | 6 | 2
}

pub Event is Json
