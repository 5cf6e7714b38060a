// The ways to tell each event. In these, $lead and $costar stand for names, and $they and
// $their for the lead's pronouns. An event has at least as many as it has cards, so that no episode
// repeats itself.
import ../rules/continuity { Scene }
import ../rules/events { Event }

pub fn scripts_for(event: Event) -> List<Text> {
  match event {
    :kiss => [
      "$lead is trapped in an elevator with $costar for almost a minute, and they emerge in love.",
      "$lead kisses $costar in the pouring rain, although they are indoors.",
      "$lead tells $costar that they must never kiss, from a distance of one inch. They kiss.",
      "$lead and $costar reach for the same forged will. Their hands touch. Then their lips.",
    ]
    :wedding => [
      "$lead marries $costar. The objections take forty minutes and are catered.",
      "$lead weds $costar in a small, private ceremony for nine hundred enemies.",
      "$lead and $costar exchange vows, rings and, through their lawyers, threats.",
    ]
    :elopement => [
      "$lead elopes with $costar in a stolen hot-air balloon.",
      "$lead and $costar elope to Reno, where a man dressed as a judge turns out to be one.",
    ]
    :jilted => [
      "$lead is left at the altar by $costar, who also takes the cake.",
      "$lead is jilted by $costar, in skywriting, and will never forgive the pilot either.",
    ]
    :divorce => [
      "$lead divorces $costar. The yacht is divided lengthwise.",
      "$lead serves $costar with divorce papers, under a silver dome, with a garnish.",
      "$lead divorces $costar, citing irreconcilable lighting.",
    ]
    :inheritance => [
      "$lead inherits a shoulder-pad fortune from an aunt nobody has mentioned before.",
      "$lead walks into the wrong will reading and leaves with a diamond mine.",
      "$lead inherits forty million dollars, narrowly beating the cat.",
    ]
    :blackmail => [
      "$lead blackmails $costar for millions with an envelope that is, in fact, empty.",
      "$lead settles an old score by selling $costar some negatives at a shocking markup.",
    ]
    :takeover => [
      "$lead loses the company, and every cent, when a chair swivels round to reveal $costar.",
      "$lead signs $their fortune over to $costar, believing it to be a birthday card.",
    ]
    :dark_secret => [
      "$lead buries something in the rose garden, then loudly tells an empty room that no one must know.",
      "$lead burns a letter, and from now on drops a glass whenever anyone says “Monaco.”",
      "$lead locks the east wing and insists that the mansion has never had an east.",
    ]
    :secret_baby => [
      "$lead confesses to a secret baby, born last spring and now twenty-six.",
      "$lead reveals $their secret child. Nobody is more surprised than the district attorney, who is the child.",
    ]
    :slap => [
      "$lead is slapped by $costar, from three camera angles, and forgives none of them.",
      "$lead takes a slap and a martini from $costar, and keeps the olive as a reminder.",
    ]
    :evil_twin => [
      "$lead turns out to have an evil twin, identical but for an eye patch.",
      "$lead waves at a mirror. It is a window. It is $their evil twin.",
      "$lead is seen in two places at once, and in one of them $their twin is cackling.",
    ]
    :unmasking => [
      "$lead unmasks $their evil twin, which, as they are identical, clears up very little.",
      "$lead defeats $their evil twin on a rooftop. At least, we think that’s who won.",
    ]
    :amnesia => [
      "$lead is struck by a falling chandelier and forgets everything but how to smolder.",
      "$lead gets amnesia from a champagne cork.",
      "$lead develops a rare amnesia that doctors can only describe as convenient.",
    ]
    :flashback => [
      "$lead hears a music box and remembers everything, including the part $they must never tell.",
      "$lead goes wavy at the edges, regains $their memory, and hurries off to hide a shovel.",
      "$lead finally remembers that night at the lighthouse, and decides to keep it quiet.",
    ]
    :staircase => [
      "$lead falls down the grand staircase, through a commercial break, and into a coma.",
      "$lead leans on the one balcony everyone was warned about, and lands in a coma.",
    ]
    :awakening => [
      "$lead wakes from $their coma with perfect hair.",
      "$lead comes out of $their coma just as a visitor is reaching for the plug.",
      "$lead sits up in $their hospital bed and announces that $they heard everything.",
      "$lead is roused from $their coma by the smell of gossip.",
    ]
    :disappearance => [
      "$lead goes upstairs to fetch $their skis and is not seen again.",
      "$lead vanishes into the fog, leaving one glove and a running tab.",
    ]
    :abduction => [
      "$lead is abducted by aliens from the country club, where they are not even members.",
      "$lead is taken up by a flying saucer. The town agrees not to dwell on it.",
    ]
    :entrance => [
      "$lead returns, flinging open the doors on $their own search party’s annual gala.",
      "$lead steps out from behind a fern and asks, “Miss me?”",
    ]
    :washed_ashore => [
      "$lead washes ashore with no memory and a flawless tan.",
      "$lead is found on the beach with amnesia, answering only to “Sandy.”",
    ]
    :arrest => [
      "$lead is jailed after confessing $their secret into what proves to be the podium microphone.",
      "$lead goes to prison when the parrot tells the police everything.",
    ]
    :framed => [
      "$lead is jailed for the crimes of $their twin, who retires to Paraguay.",
      "$lead is picked out of a lineup by $their own twin, who then skips town.",
    ]
    :revenge => [
      "$lead takes revenge on $costar with a weather machine, and is jailed for the blizzard.",
      "$lead gets even with $costar, and then gets ten years, having signed the bulldozer.",
    ]
    :witness => [
      "$lead walks free when a surprise witness bursts in. It is the judge’s mother.",
      "$lead is cleared by the butler, who has been behind the curtains since the pilot.",
    ]
    :jailbreak => [
      "$lead escapes from prison in a dessert cart and disappears.",
      "$lead leans on the cell wall, which is plywood, and has not been seen since.",
    ]
    :poison => [
      "$lead is poisoned for $their money, by six heirs working independently.",
      "$lead says “Tomorrow I change my will,” sips the soup, and dies.",
    ]
    :clifftop => [
      "$lead confronts $costar at Certain Death Point, and storms off in the wrong direction.",
      "$lead wins a clifftop argument with $costar, steps back to savor it, and dies.",
    ]
    :funeral => [
      "$lead is declared dead after an exhaustive search of the patio.",
      "$lead is pronounced dead, and an empty casket gives the performance of the season.",
    ]
    :resurrection => [
      "$lead comes back from the dead. “It’s a long story,” $they says, and never tells it.",
      "$lead, who was dead, is found alive in the shower. Nobody has any questions.",
    ]
  }
}

pub fn fill_in(script: Str, scene: Scene) -> Text {
  pronouns = scene.lead.pronouns
  script
    .replace("$lead", scene.lead.called)
    .replace("$costar", scene.costar?.called else "")
    .replace("$they", pronouns.they)
    .replace("$their", pronouns.their)
}
