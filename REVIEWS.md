# Reviews

## 2027-01-08, at a01b17f

**No bug was found.**

### What was tried

All of it was on the released page, in Chromium, with no real phone or screen reader.

- **The rules.** 64 whole seasons of two to four writers, half of random moves and half by the rivals' strategy, were checked against a separate model. At 2,258 positions, the scores agreed, and so did the facts, face-up places and history lengths in Who's who. So did each season's totals and the length of its last recap. Three recaps were read.
- **Doing things twice.** Double clicks and taps on "I'm Ann", "Start writing" and the buttons that add and remove seats. Enter twice on a discard, a pass, a pitch and a recast, and Enter held on a discard. None made a second move, showed a hand or replaced a save.
- **Saves.** Two tabs recasting the same character, a season replaced or erased from another tab, four seats replaced by two, storage that fills up and is freed, a save cut short, and odd seeds.
- **Crowded tables.** Seven facts on one character, seven open storylines and nine discarded characters, in five windows from 568 by 320 to 1280 by 800. Every button could be reached. Fast-forward in a fourth episode took 70 ms.
- **Names.** Markup, emoji, ß, and invisible characters.

### For the owner to decide

Each of these was seen, and none breaks a rule in README.md.

1. **A recast can end someone's marriage without a line in their history.** With seed 3 and the seats Ann and Bob, Ann draws and discards Vivica. Bob recasts her, and cancels her marriage. Thorne is now single, but Who's who says "Nothing has happened to Thorne yet." A death that ends a couple is in both histories. Should a recast be too?
2. **Who's who can't be opened while you recast or pick a co-star.** The ticket says "at any moment of a season", and README.md says to close the other dialog first. With seed 3, press "Recast Odile" and then "Who's who": the recasting closes, and the list needs a second press. Should those two dialogs offer the list?
3. **A wrapped storyline still says "Dead" of a lead who's alive again.** With seed 101 and three people, the first draws, poisons Vivica and discards. The second recasts her, and cancels her death. The table shows "Vivica, Dead", while Who's who has only her grudge. Should the storyline show that those are old facts?
4. **A save that can't be loaded looks like no save.** Cut the end off a saved season and reload. The opening credits show with no explanation, until you've picked new seats and are asked to replace it. The save is kept, but nothing of it can be read. Should the credits say so?
5. **Names that look empty or alike are accepted.** A lone zero-width space (U+200B) gives "Pass to" and no name. "Ann" can sit beside "Ann" followed by one, and the Turkish "IŞIK" beside "Işık". Should those be refused?

### What's called proved

Five slips were planted in a scratch copy, and every claim was still proved. The program has none of them, but README.md called each of these parts proved.

- A season that accepts a recast after episode 1, and then ignores it.
- Names that are compared with their case, so that "Ann" and "ann" may both sit.
- A press of "I'm Ann" that still counts in a new season with the same seats.
- Closing questions that are made from the backstory, and not from the latest facts.
- An organ that takes sound to be allowed when the browser hasn't allowed it.
