# Soap Opera Rummy

A card game in a web page. You and two computer rivals, Marge and Sal, write three episodes of the same soap, and whoever earns the most ratings wins the Golden Soap Dish.

In each turn you draw, may write, and discard. Lay down a character and two events to open a storyline, or add to a rival's to steal it. Take a character from the discards, and they return with a new face and one fact fewer. Each episode ends with a written recap that you can copy. "How to play" has the full rules and lists the events.

    stet run        # serves the page at http://127.0.0.1:8080
    stet test       # runs the tests, some of them in Chromium
    stet prove      # proves the claims
    stet release    # writes the site to site/dist

It's written in Stet, whose pages are experimental, and has only been tried in Chromium.

## Where the spec was open

- A steal takes all of a storyline's ratings, so scores swing widely. Leaving the lead missing, jailed or in a coma makes a steal harder. Leaving them dead wraps the storyline, which rules one out.
- Whoever reaches the discards holds a grudge, so a recasting always has a fact to cancel. The player picks the fact, and it needn't be an awkward one.
- A marriage or a romance is one fact that two people share, so canceling it frees both.
- Any discarded character can be taken, but only the top discarded event.
- If an event needs a fact that isn't there, the refusal names that one, as in "Rex isn't in a coma".
- The recap also tells who was written out or recast during play, in italics.

## The rules that it keeps

These are proved, for every position:

- **Continuity.** Every event on the table was allowed, when it was played, by the recorded facts of its lead and its co-star, and continuity refuses nothing that they allow. An event changes only the facts on its card. Whatever the cards say, the dead do nothing but come back, and nobody is married twice at once.
- **Refusals.** When continuity refuses an event, it gives a fact that's on record and in the way, or one that's needed and absent. A refused move changes nothing. Putting the fact into words is only tested.
- **Recasting.** It cancels exactly the one chosen fact about that character, and keeps every other fact and all of the history. No other move takes a character from the discards. The new face is only tested.
- **The recap.** It has one line for each event on the table, in the order of play, and that line is the narration of that event. What the narration says is only tested.
- **Stealing.** Writing on a storyline makes it yours, and changes no other storyline's owner. Writing never takes a wrapped one. Wrapping a storyline at a death, and adding up the ratings, are only tested.

The rest is only tested: dealing, the order of turns, that no card is lost or copied, that facts carry over between episodes, the rivals' play, and all that the page shows. Page tests play a whole season, and try double clicks, reloads, two tabs, full storage, a damaged save and a phone's screen. They run the organ, but can't hear it.

The season is saved in the browser as its seed and its moves, and is played through the rules again when it's loaded. If the rules refuse a save, as they may after a change to the cards or the deal, the page starts from the opening credits.

## The code

| In site/src | What it has |
|-|-|
| rules/ | The cards, continuity, the table, turns and the rivals. Start with continuity.stet and bible.stet |
| story/ | The scripts, the wording of refusals, and the recap |
| state/ | The saved season, your unfinished turn, and the pacing of the television and the rivals |
| art/ | The SVG portraits, and the events' emblems |
| views/ | The screens, each with its styles beside it |

The page uses Stet's look, icons, dialog, tabs, toasts, tooltips and data_table. It leaves out sortable, because a hand sorts itself and a turn's two events are ordered by clicking them. It leaves out shortcuts, because nearly every action picks a particular card, and each card is a button that the keyboard reaches.
