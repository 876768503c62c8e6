# Twins Out of Step

This is a puzzle game in a web page. Time runs slowly near stars, and you can push the stars. Your aim is to bring two twins, Castor and Pollux, to one square with exactly the requested gap in their ages, past gates, shuttles and fruit trees that each keep their own time. A chart of both lives grows as you play. There are twelve puzzles, and you can build your own and share it by a link.

## Start it

The page is HTML and SVG, written in Stet, which needs Node 22.15 or later. Run this in the project's folder, and open the address that it prints.

    stet run --watch

## Play it

Puzzle 1 asks for Castor to be 4 ticks older, and starts with Pollux selected. The number on a square is its rate, which is how many ticks a clock there gains in a move. Press these arrow keys:

| Key | Pollux steps onto rate | Castor's age | Pollux's age |
|-|-|-|-|
| Right | 3 | 4 | 3 |
| Right | 2 | 8 | 5 |
| Left | 3 | 12 | 8 |
| Left | 4 | 16 | 12 |

That's a reunion in 4 moves, which is the puzzle's par, or the number of moves to aim for.

You can also step by clicking a square beside the selected twin. X switches twins, Z undoes, Y redoes, R starts over and H gives a hint.

## Build and share a puzzle

1. Choose Workshop, where your draft starts blank. Set Title to Corridor, Columns to 5, Rows to 1 and "Castor older by" to 1.
2. With the Deck tool, pick all five squares, or drag across them. Deck is the floor that things stand on.
3. Choose Castor, and pick the first square. Put Pollux there too, and put a Yellow dwarf on the last square.
4. Choose "Try it" to start a trial. Press X to select Pollux, and then right, right, left, left. The twins are reunited with Castor 16 and Pollux 15.
5. Choose Share, and then "Copy link". Whoever opens the link gets Corridor, at par 4, in My puzzles.

Each tool shows its key. The arrows move around the board, Enter or Space uses the tool, Z undoes and Y redoes. If the twins meet at another gap in a trial, "Use this gap" or G asks for that gap instead.

## The rules

### What must always hold

1. In a move, every twin, star and machine gains its square's rate in whole ticks. No move turns a clock back.
2. Gates, shuttles and trees act only on their own clocks.
3. It's a reunion only when the twins share a square with exactly the requested gap, and the right twin older.
4. Every puzzle that can be shared, or opened from a link, is sound and can be solved in its par.
5. A link opens exactly the puzzle that its maker solved.
6. While the browser can save, a good link's puzzle stays in My puzzles, listed once, until it's removed, whatever other tabs are doing.
7. Nothing done to one puzzle, or to the draft, changes another's score or attempt.
8. Every edit to the draft can be undone. Only a reload, or an edit in another tab, takes away a tab's workshop Undo.
9. A click, drag or touch on the workshop's board uses only the tool that it began with, once at most, and only where the maker pointed.
10. Using a gap changes only the draft's gap and its solution, and one undo restores both. It changes no score, no saved attempt and nothing in My puzzles.

### Time and moves

- A square's rate is 4, less the pull of each star, and never below 0. A star's pull is its mass (3, 4 or 5) less its distance in steps, and never below 0.
- A move steps one twin one square, onto deck or a shuttle, and not into a shut gate. There's no waiting, and no move follows a reunion.
- A twin pushes any star in his way, which needs bare deck to slide onto. The push changes the rates before time passes.
- Only a strong twin can push a neutron star. He's strong once he has spent a move under a tree that's ripe by its end.
- A gate is shut and then open for its set times, and a tree is ripe from its set tick on. A shuttle goes to the end of its track and back. One move can take a machine's clock past the tick at which it acts, and even right over a gate's opening.
- A shuttle and its riders age on the square that they're on, and move after that.

### Undo, scores and attempts

Undo isn't a move. It restores the whole world as it was, up to 1,000 steps back.

The browser keeps your best scores, and each puzzle's unfinished attempt, whose moves you can still undo when you come back. It doesn't keep moves that you've undone or started over from, and a puzzle that you leave at a reunion starts afresh. Two tabs on one puzzle share its attempt. A saved score that isn't a whole number from 1 up counts as no score, and costs no other puzzle its own.

A reload in the workshop stays there. Any other reload, or a new tab, shows the puzzle that was last opened in any tab.

### The draft

There's one draft, which every tab shares and the browser keeps. It starts blank, or as a copy of any puzzle's start and title, and replacing it doesn't ask first. Solving it isn't an edit, in any tab, and nor is anything that leaves it as it was.

| The maker sets | From | To |
|-|-|-|
| The board | 1 by 1 | 10 columns by 8 rows |
| Stars, and machines | none | six of each |
| The title, in Unicode code points, without spaces at its ends | 1 | 40 |
| The gap, either way | 0 | 99 |
| A twin's age, or a machine's clock | 0 | 99 |
| A gate's shut and open times | 1 | 24 |
| A shuttle's pace | 4 | 24 |
| A shuttle's reach, in any heading | 1 | 9 |
| A tree's ripening tick | 1 | 99 |

A field makes its edit at Enter or when it's left, and turns down an entry that's out of range. Shrinking the board removes what falls outside it. A star or a machine replaces the one that's on its square. In any puzzle, several machines of one kind are lettered in reading order, and a shuttle by its dock.

A drag lays or clears a room of deck. A press becomes a drag once the pointer has left the place where the pressed square was, and has gone more than 4 pixels. A tool's key during a press only chooses the next tool. A click that also ends an entry makes that edit first, and then uses the tool on the square that was pressed, unless a resize has removed it. A pinch zooms with any tool in hand, and edits nothing. A second finger, wherever it lands, drops the first one's drag.

A draft is **sound** if it has both twins, and every star, gate and tree, on deck, and only the twins share a square. Each shuttle's track has to be inside the board, over empty space and clear of other tracks, and the twins can't start at a reunion. An unsound draft can't be tried, and the page says what's wrong and marks the squares.

### Trials

A trial has no hints, score or saved attempt, and leaving it doesn't ask first. A reunion within 200 moves lets the draft be shared, and the shortest is its par. Any edit but the title's withdraws that solution, and undoing the edit restores it.

When a trial's moves leave the twins together at another gap, using that gap makes it the draft's gap, and those moves its solution. The trial shows its reunion, and asks for the new gap from then on. Its own Undo goes back through those moves, but not to a route that was started over from. If the twins met at that gap earlier in the route, the solution and the trial end at the first such meeting, and the page says so beside the button.

A gap can't be used if it's beyond 99, if the twins start together at it, or if the trial has passed 200 moves, even when they met at it earlier. Then the button is dimmed, and a sentence beside it says why.

### Links and My puzzles

A link holds the puzzle and its solution after the `#`, so no server sees it. Opening one adds the puzzle to My puzzles, shows it and clears the address. A link that's damaged, breaks a rule or isn't solved by its solution is refused, and changes nothing saved.

Links are the same puzzle if they differ only in their title or solution, or in the order that their pieces were placed. My puzzles keeps the first title and the shortest solution. The oldest puzzle comes first, and links that are opened at the same moment may be in any order. A puzzle's score and attempt go when it's removed, and removing the open one shows puzzle 1.

Beating a made puzzle's par doesn't change it, and hints keep to the maker's solution until the player leaves it. A made puzzle never counts as one of the twelve.

## What's proved

These hold for every puzzle and move, and not just for the twelve.

- **Play.** The first three rules that must always hold are proved, and so is everything under "Time and moves". Every move that those rules allow is accepted. A refused move changes nothing, and the reason that's given is a true one. Each machine acts just when its countdown runs out.
- **Stars and space.** Adding a star never speeds time up, and a move shifts no star but the one that's pushed. From a sound start, nobody is left in empty space, and each star stays on the deck with its square to itself.
- **The chart's record** keeps the earlier moves, and gains each new one, whether it was a push, and the twins' true ages.
- **Scores.** No best is below 1. A score is only recorded at a reunion, and leaves the lower of it and the old best. One is only forgotten after a yes to a question. Neither changes another puzzle's score, and no made puzzle is saved under another puzzle's name.
- **The draft.** It's found sound if and only if it is. A change by a tool or a number withdraws the solution if and only if it changes the puzzle, and is then always taken for an edit. Solving it is never taken for one, and never lengthens par.
- **Using a gap.** The new draft is sound, and differs only in its gap and its solution, which is the played route as far as its first reunion at that gap. A gap that was reached is refused for just the three reasons above. The compiler also checks that using one saves nothing except by replacing the draft.
- **Links.** Rules 4 and 5 are proved of the code after the `#`. Its puzzle is within the limits, and its solution has 1 to 200 lawful moves and ends at its first reunion.
- **My puzzles.** Given the saved links in some order, the list has each of their puzzles exactly once, and no other. Adding a puzzle that's found in the list keeps that row's title and the lower par, and changes no other row. Any other goes at the end.
- **Hints.** The search skips a position that's like one it has seen, and that loses no route.

The proofs say nothing about a call that panics. Overflow, indexes and the ranges of types are checked at run time wherever they aren't proved, and a failed check undoes that key press or click. The proofs of when a score is recorded or forgotten rest on Stet's experimental model of a page.

## What's only tested

- **The twelve puzzles.** Each can be solved in its par and in no fewer moves, which a test finds by trying every shorter route. Each starts with its stars alone on the deck, and keeps its shuttles off the deck and off each other's tracks.
- **The page.** It gives the proved rules the right puzzle, moves and gap, and draws their answers. It shares the draft that it shows, puts a link's whole code in the address and reads it back, and fits a phone.
- **Saving.** Scores, attempts, the draft and My puzzles come back, and leave each other alone, with several tabs, damaged saves or full storage. Links and saves that players already have are written out in the tests.
- **The saved links.** Finding them is only tested, and so is their order, on which a puzzle's first title depends.
- **Undo** works in a game and in the workshop, with two tabs too, and brings back the gap that a used one replaced.
- **The workshop.** A click, drag or touch makes just the edit that was meant. Tests also cover each tool and field, replacing the draft, values at the limits, where the board ends for a shuttle's track, and which faults are listed and marked. Only a trial offers its gap, and it gives the right reason for refusing one.
- **The rest of the hints.** Routes that are found after random wandering are lawful and end in a reunion, and moves that were undone don't make the way longer.

Nothing checks how the sound sounds, or the colors, the animation and the shapes of the pieces.

## Known faults and limits

- Where two shuttles' tracks overlap beyond the board, the fault marks cover the page's controls and take their clicks, until the tracks are mended.
- Two tabs that change the scores, the attempts, the draft or an old list within a few milliseconds can lose a change. An old list is My puzzles as earlier versions saved it.
- Touch has only been tried by emulation. Stet's pages are experimental, and this one has only been tried in Chromium.
- The hints' search is limited, so "No way turned up" doesn't mean that there is none. Expect it early in the last puzzle. The hint then says how far to undo, or keeps to your own earlier moves if a way was found from them.

## Work on it

The tests need Chromium, and take about ten minutes. Most of that goes on the few that generate their inputs, so run one file's tests while you work.

    stet test site/src/picker.tests    # runs one file's tests
    stet test                          # runs them all
    stet prove                         # proves the claims
    stet release                       # writes the site to site/dist

| In site/src | What it has |
|-|-|
| rules/ | The game and its claims, with no vars or views. Start with moves.stet and laws.stet, and find the twelve in puzzles.stet. A player's puzzle goes through design, soundness, draft, made and link. |
| saves/ | What the browser keeps. storage_keys.stet lists all of it, old formats included. |
| game.stet, hint.stet | The attempt in play, and what a player can do in it. |
| choice.stet, source.stet, navigation.stet | The puzzles to choose from, how a trial differs from those, and going between them. |
| my_puzzles.stet, arrival.stet, share.stet | My puzzles, and the links that come and go. |
| workshop/ | The draft's state is in bench.stet, and gesture.stet says what a click or a drag does. The rest edits the draft, tries it and uses its gap. |
| board/, panels/ | The drawing of the board, and the request, the timetable and the chart. |
| app.stet and the rest | The page around them, and its keys. |

A file's tests are beside it, under the same name. The helpers that they share are in helpers.tests, and saves/crowd.tests simulates tabs that save at the same moment.

The page uses Stet's look, icons, dialog, menus, tooltips, shortcuts and extra/undo. It leaves these parts:

- extra/data_table doesn't fit, since the timetable is at most six drawings with nothing to sort, and My puzzles has no columns.
- toasts would be harder to read than one fixed line, since news comes with every move.
- tabs would take the arrow keys from the twins, if the row of puzzles used them.
- list_keys moves along one axis, and the workshop's cursor needs two.
- storage.records loads after the page is drawn, so a reload would show puzzle 1 before a made puzzle.
