# Reviews

## 2027-01-09, at d57914e

Two small bugs, both in the workshop. None turned up in the rules of time, movement or reunion, in links or in scores.

"Corridor" is one row of five squares of deck, with both twins in column 1, a yellow dwarf in column 5, and Castor to be 1 tick older.

### Bugs

**1. Solving the draft in one tab wipes another tab's Undo, which can lose a replaced draft.**

- Input: In tab A, build Corridor, and choose New draft, "Copy of The Twin Paradox". In tab B, go to the workshop, Try it, and move Pollux right, right, left, left. Edit nothing there. Press Undo in tab A.
- Right answer: Corridor comes back. README.md says that every edit can be undone "until a reload or an edit in another tab", and solving a draft isn't an edit. With the same steps all in tab A, Corridor does come back.
- What it did: Undo is dimmed in both tabs, with no warning, and Corridor is gone for good.

**2. A click on one square lays several, if it also ends an entry that resizes the board.**

- Input: In a window of 1280 by 800, start from the blank draft with the Deck tool. Type 10 in Columns, without Enter. Click the middle of column 6, row 3, letting the mouse slip by one pixel while its button is down.
- Right answer: The board has 10 columns, and one square of deck. That's what the same click gives after Enter, and README.md says that a field also makes its edit when it's left.
- What it did: It laid columns 6, 7 and 8 of that row. One Undo takes all three away.

### For the owner to decide

README.md allows each of these, but each can cost a maker his work.

- **A reload makes a replaced draft, or a withdrawn solution, unrecoverable.** Build Corridor, choose New draft, "Blank", and reload: nothing asked first, and Undo is dimmed. The same goes for the old gap's solution after "Use this gap". You've settled that undo needn't outlast a reload. Should replacing a draft ask first?
- **Using a gap drops the moves after an earlier meeting at that gap.** In Corridor, play Pollux right, right and Castor right, right, and then Castor left, Pollux left, Castor right, Pollux right three times. At move 16 the page warns that the trial will end at move 4. This is README.md's first open question.
- **Leaving a trial drops its moves without a question.** Make two moves, go back to the workshop, edit nothing, and Try it again: it's at move 0. A route of up to 200 moves can go by one click.

### What I tried

All of it was on the built page, in Chromium, by key, mouse and emulated touch events.

- **The rules.** About 6,000 random moves, with undos, in 207 random drafts with stars, gates, shuttles and trees. After each, the drawn rates, ages, machines' clocks and positions agreed with a separate model.
- **Using a gap.** In those trials, 154 gaps were used and 83 refused, all as README.md says. Each one that was used was undone, redone, shared, and opened in another browser profile.
- **Links.** 1,299 that were cut, changed or added to were all refused, and changed nothing saved. Of 589 forged with a right checksum, none caused a panic. Titles with emoji, markup, right-to-left text and control characters came through.
- **Fields.** Blank, fractional, huge and out-of-range entries, shortcut keys inside fields and the menu, and an unfinished entry followed by Share, Undo, Try it or a square.
- **Saved work.** Two tabs, leaving the page and coming back, full storage, opening a link twice, and removing an open puzzle from another tab and adding it again.
- **Hints,** followed to a reunion in all twelve puzzles after four random key presses. In the last puzzle that took three undos.
- **Size.** The largest draft on a phone, and a saved attempt of 3,000 moves, which loads in under a second.

I didn't try other browsers, a real touch screen or the sound.
