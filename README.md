# Soap Opera Rummy

A card game in a web page. Two to four writers, people or computer rivals, share one device and write a season of the same soap, and whoever earns the most ratings wins the Golden Soap Dish.

In each turn you draw, may write, and discard. Lay down a character and two events to open a storyline, or add to a rival's to steal it. Take a character from the discards, and they get a new face and lose one fact. Each episode ends with a written recap that you can copy. "How to play" has the full rules and lists the events.

    stet run        # serves the page at http://127.0.0.1:8080
    stet test       # runs the tests, some of them in Chromium
    stet prove      # proves the claims
    stet release    # writes the site to site/dist

It's written in Stet, whose pages are experimental, and has only been tried in Chromium.

## Seats

Starting any season first shows two to four seats, in turn order. They begin as the saved season's, or else as You, Marge and Sal. Each holds a person or a rival, and at least one holds a person. Marge guards her storylines, Sal grabs the ratings in front of him, and Bev steals whenever she can.

A person's name is trimmed, is 1 to 12 characters long, and is shown as typed. Ignoring case, no two seats share a name, and none has a cast member's. "You" is only for a lone person. Bad seats don't start a season, and the page says what's wrong. A save is replaced only after a yes, and backing out keeps it.

Three writers play three episodes, and two or four play four. The first seat opens episode 1, and so on round the table. Everyone is dealt two characters and seven events, and has at most six turns an episode. The deal depends on the seed and the number of seats, and not on who's in them. Scores, storylines, reports, standings and the award use the seats' names, and each seat has its own color.

## Passing the device

A lone person's hand always shows. With two or more people:

- Before each person's turn, the desk says "Pass to Ann", with a button, "I'm Ann". Until it's pressed, no hand shows and no move can be made. The table, television, discards, scores and hand sizes stay visible.
- A hand is hidden again the moment its turn ends, even if the same person is next. No hand shows during a rival's turn, or once the episode is over. Fast-forward stops at the next person's button.
- A hidden hand isn't on the page at all, and nor is any draft, hint or refusal made from it. So neither eyes, the Tab key nor a screen reader can find it.
- A double click that ends a turn never presses the next person's button.
- A reload or a newly opened tab hides the hand until the button is pressed, and the turn resumes from its last move.

## Who's who

"Who's who", beside "How to play", lists all twelve characters, once each. It opens at any point of a season, whoever's turn it is, and on the recap, though any other dialog has to be closed first. An entry has the current face, the full name, the role, every recorded fact and where the card is now. It also has the season's history, oldest first and in the lines that recasting shows, which is folded away until it's asked for. An empty one says "Nothing has happened to Lacey yet."

- Those "In your hand" come first, then those "On the table", those "In the discards" and the rest. Each group is in the order of the opening credits. A wrapped storyline doesn't hold its lead's card.
- The list gives no hidden card away. "Your hand" is only the one that may show, so with two or more people nobody is in it while the device is being passed, in a rival's turn or once the episode is over. The rest are all "In the deck or a hidden hand".
- It always agrees with the recorded facts and history. A pitch that hasn't been aired counts for nothing. The game goes on behind the list, which keeps up with it.
- Looking is never a move, and changes neither the save nor a half-written pitch. Escape or a button closes the list.
- Its button takes no room from the table. Where four buttons would need another line, the organ's shows only its icon.

## Titles

An episode is named after its highest-rated scene whose form of title, such as "So-and-so Only Lives Twice", no earlier episode of that season has. The earliest wins a tie. If there's none, it's named after its highest-rated scene, and with no scenes it's "Dead Air".

## Till death do us part

An event that leaves its lead dead also ends the lead's marriage and romance, for both people, at that scene. Whoever is left behind keeps every other fact, gains none, and may marry or fall in love at once. The scene's telling names them, and it goes in their history too.

Nothing restores the couple: not Back from the Dead, even in the same pitch, and not a recast that cancels the death. They may start again. Being missing, in a coma or in prison ends nothing.

## Where the spec was open

- A steal takes all of a storyline's ratings, so scores swing widely. Leaving the lead missing, jailed or in a coma makes a steal harder. Leaving them dead wraps the storyline, which rules one out.
- Whoever reaches the discards holds a grudge, so a recasting always has a fact to cancel. A recast may cancel any one fact, awkward or not, and that character may be discarded in the same turn.
- A lover or a spouse who's in the discards may still co-star.
- A marriage or a romance is one fact that two people share, so canceling it frees both.
- Any discarded character can be taken, but only the top discarded event.
- If an event needs a fact that isn't there, the refusal names that one, as in "Rex isn't in a coma".
- With nobody to co-star, a refusal names the lead's own fact if one would rule the event out anyway.
- An episode opens with someone on the table who isn't sidelined. If everyone is, it's someone who's at least alive.
- The recap also tells who was written out or recast during play, in italics. A recast that leaves someone dead, missing, in a coma or in prison says that they still are.
- A recap's closing questions start from the newest facts. Any news of someone in one of those states raises the question of that state, and their couples aren't asked about.
- A name's characters are counted as a reader would, so an accented letter or an emoji is one. A cast member's name is their short one or their full one, and "You" is matched in any case.
- A card that's taken from the discards was face up, so reports and the television still name it. A card from the deck is never named.
- A save that the rules refuse still offers its seats to the next season, if they're good ones.
- In a window under 560 pixels high, the desk stays in view only while you discard, while the device is being passed, and once the episode is over. Under 260 it would cover the whole table, so it never does.

## The rules that it keeps

These are proved of the rules, for every position and every move. The proofs are about calls that return, so they don't rule out a panic.

- **Continuity.** Every event on the table was allowed, when it was played, by the recorded facts of its lead and its co-star. Someone who's dead, missing, jailed or in a coma never co-stars, and leads only an event that ends that. Nobody is married twice at once, and an open storyline never has a dead lead.
- **Moves.** A move is accepted exactly when the rules allow it. So a pitch is never refused if it's time to write, you hold its cards, it's the right length, its co-stars are available and continuity allows each scene. A refused move changes nothing.
- **Facts.** A move changes only the facts on its cards, except that a recast cancels one, a death ends the lead's couples, and whoever goes to the discards gains a grudge. Each entry of the history starts from what the one before it left, back to the backstory. The facts and the history carry over between episodes.
- **Deaths.** Nobody who's dead is ever married or in love, even between the scenes of a pitch. Everyone else comes through a death with just the facts that they had, less any that they shared with the lead. So no other couple ends. That the telling names whoever is left behind is only tested.
- **Refusals.** If a pitch is in turn, in your hand and the right length, and it first goes wrong by breaking continuity, the refusal gives a fact. That fact is on record and in the way, or else is needed and absent. A draft whose scenes are allowed so far offers exactly the next scenes that the rules would take, and each objection in it is made from such a fact. The words for that fact, and the sentence that joins several, are only tested. So is the refusal when there's nobody to co-star.
- **Recasting.** It cancels exactly the one chosen fact about that character, and keeps every other fact and all of the history. Anyone in the discards can be recast as a draw, and no other move takes them from there. The new face is only tested.
- **The recap.** It has one line for each event on the table and for each change of cast in the episode's history, in order, and that line is the narration of that entry. That the history has just the write-outs that happened is only tested. So are the narration's words and the text that's copied.
- **The closing questions.** They're made from at most three facts that are on record, and repeat neither a person nor a kind of fact. If one is about someone who's dead, missing, in a coma or in prison, it's about that. If the newest fact is one person's, the first question is about them. Which others are picked, and the words, are only tested.
- **Stealing.** Writing on a storyline gives it to the writer whose turn it is, and wraps it just if its lead is left dead. No other storyline changes hands, no other move changes an owner, and a wrapped storyline is never taken. Which cards count toward a storyline, and adding up the ratings, are only tested.
- **Cards and turns.** No card is lost or copied, in the deal or afterward. A turn is a draw, at most one pitch and a discard, and then passes to the next writer. Until an episode is over, whoever's turn it is has a move. All of that holds for two, three or four writers.
- **Seats.** Seats are accepted exactly when they follow the rules above, and a season never has any others. Case and characters are as Stet's Unicode library has them. A season has three episodes for three writers and otherwise four, and everyone opens equally many. Which reason a refusal gives, and trimming what's typed, are only tested.
- **Hidden hands.** With two or more people, the only hand that the rules let show is that of the person whose turn it is, once the button has been pressed for that very turn. Only then do they say that the person may move. A discard hides the hand. A lone person's always shows. That the page obeys this, and gives no card away by other means, is only tested.
- **Titles.** Given the forms that have been used, an episode's title repeats one only if all of its scenes would, and no scene that's as fresh is rated higher. Gathering those forms, ties and the words are only tested.
- **Who's who.** The list has each character once, in the order above, with just their recorded facts. Someone is "In your hand" exactly when they're in the hand that may show, and "On the table" or "In the discards" exactly when their card is there. The list is the same however the other cards lie among the deck and the hidden hands. A history tells each entry in which they led, co-starred, were left behind, were written out or were recast, in order, and no other. Finding who's left behind, the words and the face are only tested. So are what the page draws of the list, and that looking changes nothing.

Two things are proved of the page, by Stet's experimental model of one. The function that replaces a save is only called after you've said yes, and the organ plays only once the browser has allowed sound. That starting a first season never overwrites a save is only tested.

The proofs take the table of events as given, apart from a few rows that continuity's claims name. A test compares what each card needs and gives with a list that's written by hand. One rule is checked on every deal: someone has to be alive to open the episode, or the deal panics. A test counts that a season has too few fatal cards for that to happen.

The rest is only tested:

- **Words.** All 22 phrases for facts are read back through refusals. Each script has to contain a phrase that gives its own event away, and none of another's. Each way of telling a recast has to say where it leaves the character.
- **Ratings and rivals.** In seasons of random moves, the ratings are compared with a plain scorekeeper, and each rival's move has to be accepted in every position. Bev has to steal wherever she can.
- **The page.** No claim covers what it shows, how clicks become a draft and a move, or how saved moves are handed to the rules. In ten positions, tests click through every pitch or every recasting, and compare those with what the rules take. In four seasons, they compare each recap, shown and copied, with the moves. Others play a whole season, and try double clicks, reloads, two tabs, full storage, a damaged save, a phone held either way, six discarded characters at 1280 by 800, four of the widest names, and the Tab key. With several people, they look for hidden cards after every move of two episodes, and compare the pages of deals that differ only in what's hidden. They read Who's who back through two seasons, work it by keyboard, and fit it in four windows. No real screen reader was tried. They count the organ's stings, but can't hear them.

The season is saved in the browser as its seed, its seats and its moves, and is played through the rules again when it's loaded. A save from before there were seats loads as You, Marge and Sal. If the rules refuse a save, as they do one with bad seats and may after a change to the rules, the cards or the deal, the page starts from the opening credits. A new season asks before it replaces any save, even one that's finished or can't be loaded.

## The code

| In site/src | What it has |
|-|-|
| rules/ | The cards, continuity, the table, turns, seats, whose hand may show, and the rivals. Start with continuity.stet and bible.stet |
| story/ | The scripts, the wording of refusals, the recap, and the cast list |
| state/ | The saved season, your unfinished turn, and the pacing of the television and the rivals |
| art/ | The SVG portraits, and the events' emblems |
| views/ | The screens, each with its styles beside it |

The page uses Stet's look, icons, dialog, tabs, toasts, hover cards and data_table. It leaves out plain tooltips, because one goes away when Tab scrolls the page. It leaves out sortable, because a hand sorts itself, a turn's two events are ordered by clicking them, and any seat can simply be given to anyone. It leaves out shortcuts, because nearly every action picks a particular card, and each card is a button that the keyboard reaches. Who's who is a plain list with the browser's own folds. It leaves out data_table, because its order is fixed and a history unfolds across the whole of an entry, and tree_view, because a history is prose with nothing to select.
