# Soap Opera Rummy

This is a card game in a web page, for people who love ridiculous television. Two to four writers, who may be people or computer rivals, share one device and write a season of the same soap. They lay down weddings, comas and evil twins as storylines, steal each other's ratings, and bring back discarded characters with a different face. Nobody may break continuity. Each episode ends with a written recap, and whoever earns the most ratings over the season wins the Golden Soap Dish.

## Running it

    stet run        # serves the page at http://127.0.0.1:8080
    stet test       # runs the tests, some of them in Chromium. --scripts adds test/
    stet prove      # proves the claims
    stet release    # writes the site to site/dist

The game is written in Stet, whose pages are experimental, and has only been tried in Chromium.

## Your first turn

To start a game, press "Start the season" and then "Start writing". That deals at random. To get the deal in this example instead, open the page in a new private window, paste this line into the browser's console, and reload.

    localStorage.setItem("season", '{"seed":3,"episodes":[[]]}')

You're playing against Marge and Sal. Your hand is on the desk, at the bottom of the page, with a line that says what to do next.

1. Press "Draw from the deck". You get Stolen Kiss.
2. Click Thorne in your hand, to make him the lead of a new storyline. His card shows two facts about him: he's married to Vivica, and he has a secret.
3. Click Dramatic Return. The desk refuses, and says why: "Continuity error! “Dramatic Return” can’t air: Thorne isn’t missing."
4. Click Alien Abduction, which leaves him missing, and then Dramatic Return again. The desk says "Thorne: Alien Abduction, then Dramatic Return. Earns 6 ★."
5. Press "Air it". The storyline goes on the table, the television plays its scenes, and you have 6 ★.
6. Click Flashback to discard it, which ends your turn. Watch the rivals play, or press "Fast-forward".

In the game, "How to play" sums up the rules and lists every event card.

## The rules

### Facts and continuity

There are twelve characters, and the show records *facts* about each, such as that they're rich, married or in a coma. A marriage or a romance is one fact that two people share. Someone who's dead, missing, in a coma or in prison is *sidelined*.

An event card that's played is a *scene*. It happens to a *lead*, and some events also take a *co-star*. A card may need a fact, which it uses up, and may give one. It can't give a fact that's true already, and some cards name a fact that rules them out. Someone who's sidelined never co-stars, and can only lead an event that ends that state.

A co-star comes from the table. A lover or a spouse who's anywhere else, such as the discards, co-stars only when the event needs them, as Divorce does.

A refusal names the fact that's in the way, or the one that's needed and absent, as in "Rex isn't in a coma". With nobody to co-star, it names the lead's own fact if one would rule the event out anyway.

### Seasons and turns

Three writers play three episodes, and two or four play four. The first seat opens episode 1, and so on round the table. Facts and histories carry over between episodes, but the cards are dealt afresh, two characters and seven events to each writer. The deal depends on the season's random seed and the number of seats, and not on who's in them.

An episode starts with one character in the discards, and one on the table who isn't sidelined. If everyone is sidelined, the one on the table is at least alive.

In each turn you draw, may write, and discard. You can draw the top card of the deck, the top discarded event, or any discarded character. A card from the discards was face up, so the reports and the television name it. A card from the deck is never named.

An episode ends when someone empties their hand, which earns 5 ★, or when everyone has had six turns.

### Storylines and stealing

The scenes that you write in one turn are a *pitch*. A pitch opens a storyline with a character and two events, or adds one or two events to an open storyline on the table. The storyline is then yours, and is worth the ratings (★) on all of its cards. So adding to someone else's steals all of its ratings, and scores swing widely. Leaving the lead missing, in prison or in a coma makes a steal harder.

### Deaths

An event that leaves its lead dead also ends the lead's marriage and romance, for both people, at that scene. Whoever is left behind keeps every other fact, gains none, and may marry or fall in love at once. The scene's telling names them, and it goes in their history too. Being missing, in a coma or in prison ends no couple.

Nothing restores the couple, though they may start again. Back from the Dead doesn't, even in the same pitch, and nor does a recast that cancels the death.

A pitch that ends with its lead dead *wraps* the storyline, so that nobody can steal it, and the lead's card goes to the discards. A wrapped storyline shows no facts, in words or in its portrait, since its lead may come back. It says "Died in this storyline" and "for keeps", and keeps its scenes, its ratings and the face that it ended with.

### Recasting

Taking a character from the discards *recasts* them. They get a new face, keep all of their history, and lose exactly one fact of your choice, awkward or not. Whoever reaches the discards is *written out* and holds a grudge, so there's always a fact to cancel. You may discard that character again in the same turn.

Canceling a marriage or a romance frees both people. That recast is in both histories, in the same words, and the partner keeps their face. The television and the recap tell it once. A recast that leaves someone sidelined says that they still are.

### The recap

The recap tells every scene of the episode once, in the order of play. It also tells, in italics, who was written out or recast during play. A button copies it as text.

An episode is named after its highest-rated scene whose form of title, such as "So-and-so Only Lives Twice", no earlier episode of that season has. The earliest wins a tie. If no form is new, it's named after its highest-rated scene, and with no scenes it's "Dead Air".

The recap closes with up to three questions, which start from the newest facts. Any news of someone who's sidelined raises the question of that state, and their couples aren't asked about.

### Who's who

"Who's who" lists all twelve characters, once each. An entry has the current face, the full name, the role, every recorded fact and where the card is now. It also has the character's history for the season, oldest first and in the lines that recasting shows, which is folded away until it's asked for. An empty one says "Nothing has happened to Lacey yet."

Those "In your hand" come first, then those "On the table", those "In the discards" and the rest, who are all "In the deck or a hidden hand". Each group is in the order of the opening credits. A wrapped storyline doesn't hold its lead's card. "Your hand" is only one that may show, as under "Passing the device", so the list gives no hidden card away.

The list opens at any point of a season, whoever's turn it is, and on the recap, though any other dialog has to be closed first. Escape or a button closes it. Looking is never a move, and changes neither the save nor a half-written pitch. The game goes on behind the list, which always agrees with the recorded facts and history. A pitch that hasn't been aired counts for nothing in it.

### Seats and names

Starting any season first shows two to four seats, in turn order. Each holds a person or a rival, and at least one holds a person. Of the rivals, Marge guards her storylines, Sal grabs the ratings in front of him, and Bev steals whenever she can. Each seat has its own color, and the scores, storylines, reports, standings and award use its name. Bad seats don't start a season, and the page says what's wrong.

These rules hold for the names in every season:

- A person's name is trimmed, is 1 to 12 characters long, and is shown as typed. Characters are counted as a reader would, so an accented letter or an emoji is one.
- Ignoring case, no two seats share a name, and none has a cast member's short or full name.
- "You", in any case, is only for a lone person. A report says "from you" only if it's spelled just that way, and the award says "win" however it's typed.

A new season's names also have to be easy to read:

- Characters that Unicode calls ignorable by default, such as a zero-width space, count for nothing in judging whether a name is blank, or the same as another seat's, a cast member's or "You".
- A name can't have a control for the direction of text, or more than four accents in a row. An accent is any mark that takes no room of its own, even one that's typed as part of its letter, and an ignorable character doesn't break a row of them. A vowel sign that takes room isn't one, since ordinary Burmese has five marks in a row.

Other look-alikes are allowed, such as a full-width "Ｒｅｘ", or "IŞIK" beside "Işık".

### Passing the device

A lone person's hand always shows. With two or more people, these rules hold:

- Before each person's turn, the desk says "Pass to Ann", with a button, "I'm Ann". Until it's pressed, no hand shows and no move can be made. The table, television, discards, scores and hand sizes stay visible.
- A hand is hidden again the moment its turn ends, even if the same person is next. No hand shows during a rival's turn, or once the episode is over. Fast-forward stops at the next person's button.
- A hidden hand isn't on the page at all, and nor is any draft, hint or refusal made from it. So neither eyes, the Tab key nor a screen reader can find it.
- A double click that ends a turn never presses the next person's button.
- A reload, a crash or a newly opened tab hides the hand until the button is pressed, and the turn resumes from its last move.

### Saving

Every move is saved in the browser as it's made. A save is the season's seed, its seats and its moves, and is played through the rules again when it's loaded. If the rules refuse it, as they do one with bad seats and may after a change to the rules, the cards or the deal, the page starts from the opening credits.

If the browser is killed, the season comes back at its last move, and only the last two seconds of play may be lost. It comes back a moment after the page opens, so an older position may show first, and anything that's played from there is dropped.

A new season asks before it replaces any save, even one that's finished or can't be loaded, and backing out keeps the save. Its seats begin as the save's if those are good ones, even if the save can't be loaded, and otherwise as You, Marge and Sal.

Older saves still load:

- One in the browser's ordinary local storage, where saves used to be kept, is read from there until the next move.
- One with no seats loads as You, Marge and Sal.
- One whose names aren't easy to read, as a new season's must be, keeps them to the end of its season.

### Small windows

- In a window under 560 pixels high, the desk stays in view only while you discard, while the device is being passed, and once the episode is over. Under 260 it would cover the whole table, so it never does.
- The award, the standings and their button stay put beside a recap if they all fit in the window. Otherwise they scroll with it until the last of them shows, so scrolling by their height brings each into view. In a narrow window they're above the recap.
- The button for "Who's who" is beside "How to play", and takes no room from the table. Where the four buttons at the top would need another line, the one for the organ, which plays a sting for each scene, shows only its icon.

## What's proved

The claims below are proved for every position and every move, except where they say otherwise. The proofs share these limits:

- They're about the game's rules, and not about its words or what the page draws. Those are only tested.
- What a move does is proved within an episode. That the page and the season hand each move on to that episode is only tested.
- They take each event card's terms as given. A test compares what each card needs and gives with a list that's written by hand.
- They don't rule out a panic, which is the program stopping with an error. For instance, every deal checks that someone is alive to start on the table, and panics if not. A test counts that a season has too few fatal cards for that to happen.

These are the claims, by subject:

- **Continuity.** Every event on the table was allowed, when it was played, by the recorded facts of its lead and its co-star. That includes the rule for those who are sidelined. Nobody has two spouses at once, and an open storyline never has a dead lead.
- **Refusals.** When continuity is the first thing wrong with a pitch, the refusal gives a fact that really is in the way, or really is needed and absent. As you build a pitch, the scenes that can come next are exactly those that the rules would take, and each objection comes from such a fact. Joining several objections into one refusal is only tested, and so is the refusal when there's nobody to co-star.
- **Facts.** A move changes only the facts on its cards, except that a recast cancels one, a death ends the lead's couples, and whoever goes to the discards gains a grudge. The history accounts for every change of fact since the season began. The facts and the history carry over between episodes.
- **Moves.** A move is accepted exactly when the rules allow it, and a refused move changes nothing. So a pitch is never refused if it's time to write, you hold its cards, it's the right length, its co-stars are available and continuity allows each scene.
- **Seasons and turns.** A season has the number of episodes given above, and everyone opens equally many. No card is lost or copied, in the deal or afterward. A turn is a draw, at most one pitch and a discard, and then passes to the next writer. Until an episode is over, whoever's turn it is has a move.
- **Storylines and stealing.** Writing on a storyline gives it to the writer whose turn it is, and nothing else changes an owner. It's wrapped exactly when its lead is left dead, and is then never taken. An open one has just its lead's facts as they are now, and a wrapped one has none. That a wrapped one keeps its face is only tested, and so are what a storyline is worth, the scores and who wins.
- **Deaths.** Nobody who's dead is ever married or in love, even between the scenes of a pitch. A death changes nobody else's facts, except to end their marriage or romance with whoever died. Whoever is left behind has the death in their history. That its telling names them, and that no bystander is taken for them, are only tested.
- **Recasting.** It cancels exactly the one chosen fact about that character, and keeps every other fact and all of the history. Anyone in the discards can be recast as a draw, and no other move takes them from there. The new face is only tested.
- **The recap.** It tells every event on the table once, in the order of play, along with each write-out and recast that the history has from that episode's play. That the history records the right write-outs is only tested, and so is the text that's copied.
- **Titles.** An episode is named after its highest-rated scene with an unused form of title, or its highest-rated scene if there's none. Finding which forms the earlier episodes used, and breaking ties, are only tested.
- **The closing questions.** There are at most three, each about a recorded fact, and no person or kind of fact comes up twice. Someone who's sidelined is asked about only for that. If the newest fact is about one person, so is the first question. That they're given the episode's final facts, and which others they pick, are only tested.
- **Who's who.** The list has each character once, in the order above, with just their recorded facts. "In your hand", "On the table" and "In the discards" are always right, and the list is the same however the other cards lie among the deck and the hidden hands. A character's history has, in order, just the times that they led, co-starred, were left behind by a death, were written out, were recast, or lost a marriage or a romance to their partner's recast. Whatever gives them a fact or takes one away is there, once. That looking changes nothing is only tested.
- **Seats and names.** A saved season's seats are accepted exactly when they follow the rules for every season, and a new season's exactly when their names are also easy to read. So seats that can start a season can always be loaded again. Telling whether two names are the same, whether one is blank, and whether it has a control for direction or too many accents, is only tested. So are trimming what's typed, which reason a refusal gives, and that the page holds a new season to the stricter rules.
- **Passing the device.** With two or more people, a person's hand may show, and they may move, only in their own turn and after pressing their button for that turn. A discard hides the hand again. A lone person's always shows. That a reload or a new season asks for the button again is only tested, and so is that the page gives no card away by other means.

Two things are proved of the page itself, by Stet's experimental model of one:

- The step that replaces a save with a new season runs only after you've said yes. That starting a first season never overwrites a save is only tested.
- The organ plays only after the page's check that sound is allowed has said yes. That the check reads the browser rightly is neither proved nor tested.

## What's only tested

No claim covers what the page shows, how clicks become a draft and a move, or how saved moves are handed to the rules.

- **Words.** All 22 phrases for facts are read back through refusals. Each script has to contain a phrase that gives its own event away, and none of another's. Each way of telling a recast has to say where it leaves the character.
- **Ratings and rivals.** In seasons of random moves, the ratings are compared with a plain scorekeeper, and each rival's move has to be accepted in every position. Bev has to steal wherever she can.
- **Play.** In ten positions, tests click through every pitch or every recasting, and compare those with what the rules take. In four seasons, they compare each recap, shown and copied, with the moves. They read Who's who back through two seasons. Others play the first turn above and a whole season, and try double clicks.
- **Hidden hands.** With several people, tests look for hidden cards after every move of two episodes, and compare the pages of deals that differ only in what's hidden.
- **Saving.** Tests try reloads, two tabs, full storage, a damaged save and older saves. A script kills a real Chromium two seconds after each kind of change to a save, plays from the older position while the disk is busy, and sees the season come back. No power cut was tried.
- **Layout and the keyboard.** Tests try a phone held either way, six discarded characters at 1280 by 800, four of the widest names, the standings in windows shorter and taller than they are, and Who's who in four windows. They go round the table with the Tab key, and work Who's who by keyboard. No real screen reader was tried.
- **The organ.** Tests count its stings, but can't hear them.

## The code

| In site/src | What it has |
|-|-|
| rules/ | The cards, continuity, the table, turns, seats and names, whose hand may show, and the rivals. Start with continuity.stet and bible.stet |
| story/ | The scripts, the wording of refusals, the recap with its title and questions, each character's biography, and the cast list |
| state/ | The save, the season in play, who has the device, your unfinished turn, and the pacing of the television and the rivals |
| art/ | The SVG portraits, and the events' emblems |
| views/ | The screens, each with its styles beside it |

A file's tests are beside it, and those that span several views are named for their subject, as views/deaths.tests is. The tests share helpers.tests to open the page, sample_seasons.tests to play seasons, and bounds.tests to check layout.

The page uses Stet's look, icons, dialog, tabs, toasts, hover cards and data_table. It leaves out plain tooltips, because one goes away when Tab scrolls the page. It leaves out sortable, because a hand sorts itself, a turn's two events are ordered by clicking them, and any seat can simply be given to anyone. It leaves out shortcuts, because nearly every action picks a particular card, and each card is a button that the keyboard reaches. Who's who is a plain list with the browser's own folds. It leaves out data_table, because its order is fixed and a history unfolds across the whole of an entry, and tree_view, because a history is prose with nothing to select.
