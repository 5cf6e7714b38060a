# Reviews

The owner has settled every question below, in the ticket "Five continuity errors of our own". README.md has the rules as they now stand.

## 2027-01-08, at a01b17f

**No bug was found.**

### What was tried

All of it was on the released page, in Chromium, with no real phone or screen reader.

- **The rules.** 64 whole seasons of two to four writers, half of random moves and half by the rivals' strategy, were checked against a separate model. At 2,258 positions, the scores agreed, and so did the facts, face-up places and history lengths in Who's who. So did each season's totals and the length of its last recap. Three recaps were read.
- **Doing things twice.** Double clicks and taps on "I'm Ann", "Start writing" and the buttons that add and remove seats. Enter twice on a discard, a pass, a pitch and a recast, and Enter held on a discard. None made a second move, showed a hand or replaced a save.
- **Saves.** Two tabs recasting the same character, a season replaced or erased from another tab, four seats replaced by two, storage that fills up and is freed, a save cut short, and odd seeds.
- **Crowded tables.** Seven facts on one character, seven open storylines and nine discarded characters, in five windows from 568 by 320 to 1280 by 800. Every button could be reached. Fast-forward in a fourth episode took 70 ms.
- **Names.** Markup, emoji, ß, and invisible characters.

### For the owner to decide

Each of these was seen, and none breaks a rule in README.md.

1. **A recast can end someone's marriage without a line in their history.** With seed 3 and the seats Ann and Bob, Ann draws and discards Vivica. Bob recasts her, and cancels her marriage. Thorne is now single, but Who's who says "Nothing has happened to Thorne yet." A death that ends a couple is in both histories. Should a recast be too?
2. **Who's who can't be opened while you recast or pick a co-star.** The ticket says "at any moment of a season", and README.md says to close the other dialog first. With seed 3, press "Recast Odile" and then "Who's who": the recasting closes, and the list needs a second press. Should those two dialogs offer the list?
3. **A wrapped storyline still says "Dead" of a lead who's alive again.** With seed 101 and three people, the first draws, poisons Vivica and discards. The second recasts her, and cancels her death. The table shows "Vivica, Dead", while Who's who has only her grudge. Should the storyline show that those are old facts?
4. **A save that can't be loaded looks like no save.** Cut the end off a saved season and reload. The opening credits show with no explanation, until you've picked new seats and are asked to replace it. The save is kept, but nothing of it can be read. Should the credits say so?
5. **Names that look empty or alike are accepted.** A lone zero-width space (U+200B) gives "Pass to" and no name. "Ann" can sit beside "Ann" followed by one, and the Turkish "IŞIK" beside "Işık". Should those be refused?

### What's called proved

Five slips were planted in a scratch copy, and every claim was still proved. The program has none of them, but README.md called each of these parts proved.

- A season that accepts a recast after episode 1, and then ignores it.
- Names that are compared with their case, so that "Ann" and "ann" may both sit.
- A press of "I'm Ann" that still counts in a new season with the same seats.
- Closing questions that are made from the backstory, and not from the latest facts.
- An organ that takes sound to be allowed when the browser hasn't allowed it.

## 2027-01-08, a second look, at 7f8123a

**No bug was found.** The five questions above are still open.

### What was tried

This looked where the first review didn't. It too used the released page in Chromium, with emulated touch and no real phone or screen reader.

- **How presses become moves.** Three whole seasons of four people, by taps at 360 by 640 and 740 by 360, and by clicks at 1024 by 600. Each of the 592 moves was saved as it was meant. For 156 pitches, the desk's "Earns", "steals" and "Leaves" matched what followed. For 51 recasts, the card in hand had the new face and the facts that the dialog had shown.
- **Careless hands.** About 9,800 random clicks, taps, keys, rotations and reloads gave no error, lost no move and showed no hidden hand. Enter or Space held on eight buttons, two fingers on two cards, and a burst of clicks on a slowed processor made no extra move.
- **The browser.** Storage that's blocked, and Fast-forward with storage full: the game goes on, and says that it isn't saved. Also the Back button after another tab has moved, a slow load, forced colors, and copying without the clipboard API.
- **The organ and the television.** In a new tab, the organ was silent until a click, even after Escape, and then played. Over one round, the television told all eight scenes and write-outs once each, in order.
- **Recaps.** All four of one season were copied and read. A season of nothing but 48 recasts and discards ends in "Dead Air" and a shared award.
- **Who's who.** An unfolded history stayed open, and kept the focus, as the rivals reordered the list.
- **Names.** Hebrew, `__proto__`, `$lead`, control characters, half an emoji, and removing a seat while typing in it.

### For the owner to decide

1. **A browser that's killed loses its latest moves, and the page can't say so.** Start a season, play four rounds in about a minute, and kill Chromium. It came back at move 8 of 29, in act 2. Quitting it normally lost nothing. README.md promises only that a reload resumes, and `stet doc PAGES.Saving` names this limit of browsers. Should a season outlast a crash?
2. **README.md promises more of a discarded spouse than the game gives.** It says "A lover or a spouse who's in the discards may still co-star." With seed 3 and the seats You, Marge and Sal, draw, discard Vivica and fast-forward. Draw, and pick Thorne and Stolen Kiss. Rex, Faith and Gale are listed, but his wife isn't, and nothing says why. "How to play" has the game's narrower rule, that the event must need the lover or spouse, as Divorce does. Which is meant?
3. **On a large phone held sideways, half of the final standings are out of sight.** Finish a season of four, and read the recap at 932 by 430. The award stays put as the recap scrolls, so third and fourth place and "Renew for another season" show only at the recap's very end, 1,750 pixels down in the season tried. Should that column scroll in a short window?
4. **More odd names are accepted,** to go with question 5 above. "Z" with 80 accents is one character, and is drawn across the other seats' names. U+202E before "Ann" shows as "nnA", and a full-width "Ｒｅｘ" isn't taken for the cast member.
