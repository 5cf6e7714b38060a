# Soap Opera Rummy

A card game in a web page. Two to four writers, people or computer rivals, share one device and write a season of the same soap, and whoever earns the most ratings wins the Golden Soap Dish.

In each turn you draw, may write, and discard. Lay down a character and two events to open a storyline, or add to a rival's to steal it. Take a character from the discards, and they get a new face and lose one fact. Each episode ends with a written recap that you can copy. "How to play" has the full rules and lists the events.

    stet run        # serves the page at http://127.0.0.1:8080
    stet test       # runs the tests, some of them in Chromium. --scripts adds test/
    stet prove      # proves the claims
    stet release    # writes the site to site/dist

It's written in Stet, whose pages are experimental, and has only been tried in Chromium.

## Seats

Starting any season first shows two to four seats, in turn order. They begin as the saved season's, or else as You, Marge and Sal. Each holds a person or a rival, and at least one holds a person. Marge guards her storylines, Sal grabs the ratings in front of him, and Bev steals whenever she can.

A person's name is trimmed, is 1 to 12 characters long, and is shown as typed. Ignoring case, no two seats share a name, and none has a cast member's. "You" is only for a lone person. Bad seats don't start a season, and the page says what's wrong. A save is replaced only after a yes, and backing out keeps it.

Characters that Unicode calls ignorable by default, such as a zero-width space, count for nothing in judging whether a name is blank, or the same as another seat's, a cast member's or "You". A name is refused if it has a control for the direction of text, or more than four accents in a row. Other look-alikes are allowed, such as a full-width "Ｒｅｘ", or "IŞIK" beside "Işık". A saved season isn't held to this paragraph, so it keeps its names to the end.

Three writers play three episodes, and two or four play four. The first seat opens episode 1, and so on round the table. Everyone is dealt two characters and seven events, and has at most six turns an episode. The deal depends on the seed and the number of seats, and not on who's in them. Scores, storylines, reports, standings and the award use the seats' names, and each seat has its own color.

## Passing the device

A lone person's hand always shows. With two or more people:

- Before each person's turn, the desk says "Pass to Ann", with a button, "I'm Ann". Until it's pressed, no hand shows and no move can be made. The table, television, discards, scores and hand sizes stay visible.
- A hand is hidden again the moment its turn ends, even if the same person is next. No hand shows during a rival's turn, or once the episode is over. Fast-forward stops at the next person's button.
- A hidden hand isn't on the page at all, and nor is any draft, hint or refusal made from it. So neither eyes, the Tab key nor a screen reader can find it.
- A double click that ends a turn never presses the next person's button.
- A reload or a newly opened tab hides the hand until the button is pressed, and the turn resumes from its last move.

## Saving

Every move is saved as it's made. If the browser is killed, the season comes back at its last move, and only the last two seconds of play may be lost. It comes back a moment after the page opens, so an older position may show first, and anything that's played from there is dropped. As after a reload, a hidden hand stays hidden.

## Who's who

"Who's who", beside "How to play", lists all twelve characters, once each. It opens at any point of a season, whoever's turn it is, and on the recap, though any other dialog has to be closed first. An entry has the current face, the full name, the role, every recorded fact and where the card is now. It also has the season's history, oldest first and in the lines that recasting shows, which is folded away until it's asked for. An empty one says "Nothing has happened to Lacey yet."

- Those "In your hand" come first, then those "On the table", those "In the discards" and the rest. Each group is in the order of the opening credits. A wrapped storyline doesn't hold its lead's card.
- The list gives no hidden card away. "Your hand" is only the one that may show, so with two or more people nobody is in it while the device is being passed, in a rival's turn or once the episode is over. The rest are all "In the deck or a hidden hand".
- It always agrees with the recorded facts and history. A pitch that hasn't been aired counts for nothing. The game goes on behind the list, which keeps up with it.
- Looking is never a move, and changes neither the save nor a half-written pitch. Escape or a button closes the list.
- Its button takes no room from the table. Where four buttons would need another line, the organ's shows only its icon.

## Titles

An episode is named after its highest-rated scene whose form of title, such as "So-and-so Only Lives Twice", no earlier episode of that season has. The earliest wins a tie. If there's none, it's named after its highest-rated scene, and with no scenes it's "Dead Air".

## Till death do us part

An event that leaves its lead dead also ends the lead's marriage and romance, for both people, at that scene. Whoever is left behind keeps every other fact, gains none, and may marry or fall in love at once. The scene's telling names them, and it goes in their history too.

Nothing restores the couple: not Back from the Dead, even in the same pitch, and not a recast that cancels the death. They may start again. Being missing, in a coma or in prison ends nothing.

A storyline that a death has wrapped shows no facts, in words or in its portrait, since its lead may come back. It says "Died in this storyline", and keeps the face that it ended with, its scenes, its ratings and "for keeps".

## Where the spec was open

- A steal takes all of a storyline's ratings, so scores swing widely. Leaving the lead missing, jailed or in a coma makes a steal harder. Leaving them dead wraps the storyline, which rules one out.
- Whoever reaches the discards holds a grudge, so a recasting always has a fact to cancel. A recast may cancel any one fact, awkward or not, and that character may be discarded in the same turn.
- A co-star comes from the table. A lover or a spouse who's anywhere else, such as the discards, co-stars only when the event needs them, as Divorce does.
- A marriage or a romance is one fact that two people share, so canceling it frees both. That recast is in both histories, in the same words, and the partner keeps their face. The television and the recap tell it once.
- Any discarded character can be taken, but only the top discarded event.
- If an event needs a fact that isn't there, the refusal names that one, as in "Rex isn't in a coma".
- With nobody to co-star, a refusal names the lead's own fact if one would rule the event out anyway.
- An episode opens with someone on the table who isn't sidelined. If everyone is, it's someone who's at least alive.
- The recap also tells who was written out or recast during play, in italics. A recast that leaves someone dead, missing, in a coma or in prison says that they still are.
- A recap's closing questions start from the newest facts. Any news of someone in one of those states raises the question of that state, and their couples aren't asked about.
- A name's characters are counted as a reader would, so an accented letter or an emoji is one. A cast member's name is their short one or their full one, and "You" is matched in any case.
- An accent is any mark that takes no room of its own, even one that's typed as part of its letter, and an ignorable character doesn't break a row of them. A vowel sign that takes room isn't one, since ordinary Burmese has five marks in a row.
- A card that's taken from the discards was face up, so reports and the television still name it. A card from the deck is never named.
- A save that the rules refuse still offers its seats to the next season, if they're good ones.
- The award, the standings and their button stay put beside a recap if they all fit in the window. Otherwise they scroll with it until the last of them shows, so scrolling by their height brings each into view. In a narrow window they're above the recap.
- In a window under 560 pixels high, the desk stays in view only while you discard, while the device is being passed, and once the episode is over. Under 260 it would cover the whole table, so it never does.

## The rules that it keeps

The rules below are proved for every position and every move, except where they say otherwise. The proofs share these limits:

- They're about the game's rules, and not about its words or what the page draws. Those are only tested.
- What a move does is proved within an episode. That the page and the season hand each move on to that episode is only tested.
- They take each event card's terms as given. A test compares what each card needs and gives with a list that's written by hand.
- They don't rule out a panic, which is the program stopping with an error. For instance, every deal checks that someone is alive to open the episode, and panics if not. A test counts that a season has too few fatal cards for that to happen.

The rules are:

- **Continuity.** Every event on the table was allowed, when it was played, by the recorded facts of its lead and its co-star. Someone who's dead, missing, in prison or in a coma never co-stars, and can only lead an event that ends that state. Nobody has two spouses at once, and an open storyline never has a dead lead.
- **Moves.** A move is accepted exactly when the rules allow it, and a refused move changes nothing. So a pitch is never refused if it's time to write, you hold its cards, it's the right length, its co-stars are available and continuity allows each scene.
- **Facts.** A move changes only the facts on its cards, except that a recast cancels one, a death ends the lead's couples, and whoever goes to the discards gains a grudge. The history accounts for every change of fact since the season began. The facts and the history carry over between episodes.
- **Deaths.** Nobody who's dead is ever married or in love, even between the scenes of a pitch. A death changes nobody else's facts, except to end their marriage or romance with whoever died. Whoever is left behind has the death in their history. That its telling names them, and that no bystander is taken for them, are only tested.
- **Refusals.** When continuity is the first thing wrong with a pitch, the refusal gives a fact that really is in the way, or really is needed and absent. As you build a pitch, the scenes that can come next are exactly those that the rules would take, and each objection comes from such a fact. Joining several objections into one refusal is only tested, and so is the refusal when there's nobody to co-star.
- **Recasting.** It cancels exactly the one chosen fact about that character, and keeps every other fact and all of the history. Anyone in the discards can be recast as a draw, and no other move takes them from there. The new face is only tested.
- **The recap.** It tells every event on the table once, in the order of play, along with each write-out and recast that the history has from that episode's play. That the history records the right write-outs is only tested, and so is the text that's copied.
- **The closing questions.** There are at most three, each about a recorded fact, and no person or kind of fact comes up twice. Someone who's dead, missing, in a coma or in prison is asked about only for that. If the newest fact is about one person, so is the first question. That they're given the episode's final facts, and which others they pick, are only tested.
- **Stealing.** Writing on a storyline gives it to the writer whose turn it is, and nothing else changes an owner. It's wrapped exactly when its lead is left dead, and is then never taken. What a storyline is worth, the scores and who wins are only tested.
- **Storylines.** An open one has just its lead's facts as they are now, and a wrapped one has none. That a wrapped one keeps its face is only tested.
- **Cards and turns.** No card is lost or copied, in the deal or afterward. A turn is a draw, at most one pitch and a discard, and then passes to the next writer. Until an episode is over, whoever's turn it is has a move.
- **Seats.** Seats are accepted exactly when they follow the rules under "Seats". Three writers play three episodes, two or four play four, and everyone opens equally many. Seats that can start a season can always be loaded again. Telling whether two names are the same, whether one is blank, and whether it has a control for direction or too many accents, is only tested. So are trimming what's typed, which reason a refusal gives, and that the page holds a new season to the stricter rules.
- **Hidden hands.** With two or more people, a person's hand may show, and they may move, only in their own turn and after pressing their button for that turn. A discard hides the hand again. A lone person's always shows. That a reload or a new season asks for the button again is only tested, and so is that the page gives no card away by other means.
- **Titles.** An episode is named after its highest-rated scene with an unused form of title, or its highest-rated scene if there's none. Finding which forms the earlier episodes used, and breaking ties, are only tested.
- **Who's who.** The list has each character once, in the order above, with just their recorded facts. "In your hand", "On the table" and "In the discards" are always right, and the list is the same however the other cards lie among the deck and the hidden hands. A character's history has, in order, just the times that they led, co-starred, were left behind by a death, were written out, were recast, or lost a marriage or a romance to their partner's recast. Whatever gives them a fact or takes one away is there, once. That looking changes nothing is only tested.

Two things are proved of the page itself, by Stet's experimental model of one:

- The step that replaces a save with a new season runs only after you've said yes. That starting a first season never overwrites a save is only tested.
- The organ plays only after the page's check that sound is allowed has said yes. That the check reads the browser rightly is neither proved nor tested.

The rest is only tested:

- **Words.** All 22 phrases for facts are read back through refusals. Each script has to contain a phrase that gives its own event away, and none of another's. Each way of telling a recast has to say where it leaves the character.
- **Ratings and rivals.** In seasons of random moves, the ratings are compared with a plain scorekeeper, and each rival's move has to be accepted in every position. Bev has to steal wherever she can.
- **The page.** No claim covers what it shows, how clicks become a draft and a move, or how saved moves are handed to the rules. In ten positions, tests click through every pitch or every recasting, and compare those with what the rules take. In four seasons, they compare each recap, shown and copied, with the moves. Others play a whole season, and try double clicks, reloads, two tabs, full storage, a damaged save, a phone held either way, six discarded characters at 1280 by 800, four of the widest names, the standings in windows shorter and taller than they are, and the Tab key. With several people, they look for hidden cards after every move of two episodes, and compare the pages of deals that differ only in what's hidden. They read Who's who back through two seasons, work it by keyboard, and fit it in four windows. A script kills a real Chromium two seconds after each kind of change to a save, plays from the older position while the disk is busy, and sees the season come back. No power cut or real screen reader was tried. They count the organ's stings, but can't hear them.

The season is saved in the browser as its seed, its seats and its moves, and is played through the rules again when it's loaded. A save from before seasons outlasted a crash is read from its old place until the next move, and one from before there were seats loads as You, Marge and Sal. If the rules refuse a save, as they do one with bad seats and may after a change to the rules, the cards or the deal, the page starts from the opening credits. A new season asks before it replaces any save, even one that's finished or can't be loaded.

## The code

| In site/src | What it has |
|-|-|
| rules/ | The cards, continuity, the table, turns, seats, whose hand may show, and the rivals. Start with continuity.stet and bible.stet |
| story/ | The scripts, the wording of refusals, the recap, and the cast list |
| state/ | The saved season, your unfinished turn, and the pacing of the television and the rivals |
| art/ | The SVG portraits, and the events' emblems |
| views/ | The screens, each with its styles beside it |

The page uses Stet's look, icons, dialog, tabs, toasts, hover cards and data_table. It leaves out plain tooltips, because one goes away when Tab scrolls the page. It leaves out sortable, because a hand sorts itself, a turn's two events are ordered by clicking them, and any seat can simply be given to anyone. It leaves out shortcuts, because nearly every action picks a particular card, and each card is a button that the keyboard reaches. Who's who is a plain list with the browser's own folds. It leaves out data_table, because its order is fixed and a history unfolds across the whole of an entry, and tree_view, because a history is prose with nothing to select.
