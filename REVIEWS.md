# Reviews

## 2027-01-09, at d57914e

Two small bugs, both in the workshop. None turned up in the rules of time, movement or reunion, in links or in scores.

"Corridor" is one row of five squares of deck, with both twins in column 1, a yellow dwarf in column 5, and Castor to be 1 tick older.

### Bugs

**1. Solving the draft in one tab wipes another tab's Undo, which can lose a replaced draft.**

- Input: In tab A, build Corridor, and choose New draft, "Copy of The Twin Paradox". In tab B, go to the workshop, Try it, and move Pollux right, right, left, left. Edit nothing there. Press Undo in tab A.
- Right answer: Corridor comes back. README.md says that every edit can be undone "until a reload or an edit in another tab", and solving a draft isn't an edit. With the same steps all in tab A, Corridor does come back.
- What it did: Undo is dimmed in both tabs, with no warning, and Corridor is gone for good.

**2. A click on one square lays several, if it also ends an entry that resizes the board.**

- Input: In a window of 1280 by 800, start from the blank draft with the Deck tool. Type 10 in Columns, without Enter. Click the middle of column 6, row 3, letting the mouse slip by one pixel while its button is down.
- Right answer: The board has 10 columns, and one square of deck. That's what the same click gives after Enter, and README.md says that a field also makes its edit when it's left.
- What it did: It laid columns 6, 7 and 8 of that row. One Undo takes all three away.

### For the owner to decide

README.md allows each of these, but each can cost a maker his work.

- **A reload makes a replaced draft, or a withdrawn solution, unrecoverable.** Build Corridor, choose New draft, "Blank", and reload: nothing asked first, and Undo is dimmed. The same goes for the old gap's solution after "Use this gap". You've settled that undo needn't outlast a reload. Should replacing a draft ask first?
- **Using a gap drops the moves after an earlier meeting at that gap.** In Corridor, play Pollux right, right and Castor right, right, and then Castor left, Pollux left, Castor right, Pollux right three times. At move 16 the page warns that the trial will end at move 4. This is README.md's first open question.
- **Leaving a trial drops its moves without a question.** Make two moves, go back to the workshop, edit nothing, and Try it again: it's at move 0. A route of up to 200 moves can go by one click.

### What I tried

All of it was on the built page, in Chromium, by key, mouse and emulated touch events.

- **The rules.** About 6,000 random moves, with undos, in 207 random drafts with stars, gates, shuttles and trees. After each, the drawn rates, ages, machines' clocks and positions agreed with a separate model.
- **Using a gap.** In those trials, 154 gaps were used and 83 refused, all as README.md says. Each one that was used was undone, redone, shared, and opened in another browser profile.
- **Links.** 1,299 that were cut, changed or added to were all refused, and changed nothing saved. Of 589 forged with a right checksum, none caused a panic. Titles with emoji, markup, right-to-left text and control characters came through.
- **Fields.** Blank, fractional, huge and out-of-range entries, shortcut keys inside fields and the menu, and an unfinished entry followed by Share, Undo, Try it or a square.
- **Saved work.** Two tabs, leaving the page and coming back, full storage, opening a link twice, and removing an open puzzle from another tab and adding it again.
- **Hints,** followed to a reunion in all twelve puzzles after four random key presses. In the last puzzle that took three undos.
- **Size.** The largest draft on a phone, and a saved attempt of 3,000 moves, which loads in under a second.

I didn't try other browsers, a real touch screen or the sound.

## 2027-01-09, at f9bcfaa

A second look at the same code, where the first didn't go. Three more bugs: one loses a puzzle from My puzzles, and two are small ones in the workshop. The two above haven't been mended.

### Bugs

**1. Of links that load at the same time, only one is kept. The other tabs show puzzle 1, without a word.**

- Input: Make two links, one to Corridor, and one to "Hall", which is Corridor with Castor to be 2 ticks older, solved by Pollux right, right and Castor right, right. In a browser with nothing saved, open them in two tabs at once, as "Open all" does for bookmarks. Or open them a second apart on a first visit, when the page's script takes two seconds to arrive.
- Right answer: Each tab shows its own puzzle, and My puzzles lists both. README.md says that opening a link "adds the puzzle to My puzzles" and opens it, and neither link is at fault.
- What it did: My puzzles listed just one. The other tab showed The Twin Paradox, with no message. Its address had been cleared, so a reload didn't bring the puzzle back, and the player has to find the link again. That happened 10 times in 10, by either way. Of six links at once, one or two were kept. On a fast connection, links opened a tenth of a second or more apart were all kept.

**2. Choosing the next tool by its key, just before a drag ends, clears the room that was being laid.**

- Input: In the blank draft, lay columns 1 to 3 of rows 1 to 3. With Deck still in hand, drag from column 2, row 2 to column 5, row 4. Press C for Castor, let the mouse slip by one pixel, and let go.
- Right answer: The room is laid, or at worst nothing is. Only the Space tool takes deck away, and it was never chosen.
- What it did: It laid nothing, took away the four squares of deck that the drag covered, and put Castor in the hole at column 2, row 2. Two Undos mend it.

**3. Fault marks are drawn outside the board, over the page's controls, and take their clicks.**

- Input: In a window of 1280 by 800, start from the blank draft. Dock shuttles in columns 4 and 6 of row 3, and set each one's Reach to 5. Click the middle of "Castor older by", and type 3.
- Right answer: Only squares of the board are marked, and the field takes the 3.
- What it did: It marked columns 8 and 9 of a board with 7, and the second mark lay over the field. The click went to the board, so the 3 chose the Neutron star tool. Tracks that head up can cover the row of puzzles in the same way. The marks go when the tracks are mended.

### For the owner to decide

- **Should a pinch on the workshop's board zoom?** On a phone, with Deck in hand, as it is at first, spreading two fingers over empty space doesn't zoom. It lays deck, and so withdraws the solution. Undo mends it, until a reload.
- **Should a reload keep a tab's own puzzle?** Open puzzle 3 in one tab. Open puzzle 5 in another, and close that. Make two moves in the first, and reload: it shows puzzle 5, though puzzle 3 keeps its moves. A new tab shows puzzle 5 too, where README.md says "the last puzzle that was played".

### What I tried

All of it was on the released page, in Chromium. Nothing else turned up.

- **Faults and Undo,** which are only tested. After each of 1,080 random workshop steps, the listed faults and marked squares agreed with a separate model, and each Undo and Redo gave the right draft.
- **Hints in made puzzles.** In 38 random ones, with stars, a gate, a tree and a shuttle, they led to a reunion after 15 random key presses.
- **Addresses.** Links with a query, with index.html or with a bad `%`, one pasted twice or over an open question, and Back and Forward.
- **Keys and clicks.** Keys under each dialog and in Heading, the wheel over a field, double clicks in a trial's reunion, and clicks and taps on the edges of squares.
- **Size.** With 100 of the largest puzzles listed, a link opens in under half a second. I also tried 40 long titles on a phone 320 wide, and on one held sideways.
- **The browser.** With storage blocked, a link can still be played, and a draft built and shared. "Copy link" copies the whole link. Puzzle 1's solution rings the notes of its rates, and muting outlasts a reload.

I didn't try other browsers or a real touch screen, and didn't listen to the sound.
