# Twins Out of Step

A puzzle in a web page. Time runs slowly near stars, and you can push the stars. Bring Castor and Pollux to one square with exactly the requested gap in their ages, past gates, shuttles and fruit trees that each keep their own time. There are twelve puzzles, and a chart of both lives grows as you play. In the workshop you can build your own, and share it by a link.

Step with the arrow keys, or click a square beside the selected twin. Walk into a star to push it. X switches twins, Z undoes, Y redoes, R starts over and H gives a hint. In a trial of your own puzzle, G uses the gap that the twins have met at.

In the workshop, choose a tool and pick a square, or drag to lay or clear a room of deck. Each tool shows its key. The arrows move around the board, Enter or Space uses the tool, Z undoes and Y redoes.

The browser keeps your draft, My puzzles, your best scores, which puzzle is open and each puzzle's unfinished attempt, whose moves you can still undo when you come back. Two tabs on one puzzle share its attempt. It doesn't keep moves that you've undone or started over from, and a puzzle that you leave at a reunion starts afresh. A saved score that isn't a whole number from 1 up counts as no score, and costs no other puzzle its own.

    stet run --watch    # serves the page, and prints its address
    stet test           # needs Node 22.15 or later, and Chromium
    stet prove
    stet release        # writes the site to site/dist

It's HTML and SVG, written in Stet. Stet's pages are experimental, and this one has only been tried in Chromium.

## The rules

- A square's rate is 4, less the pull of each star, and never below 0. A star's pull is its mass (3, 4 or 5) less its distance in steps, and never below 0.
- A move steps one twin, who pushes any star in his way. There's no waiting. Then every twin, star and machine gains its square's rate in ticks.
- A push changes the rates before time passes. A shuttle and its riders age on the square that they're on, and move after that.
- Gates, shuttles and trees act only on their own clocks.
- A star only slides onto bare deck. Only a twin who has stood under a ripe tree can push a neutron star.
- A reunion needs one square and the exact gap, with the right twin older.
- No move turns a clock back. Undo isn't a move: it restores the whole world as it was, up to 1,000 steps back.
- Several machines of one kind are lettered in reading order, and a shuttle by its dock.

## The workshop

These must always hold:

- Every puzzle that can be shared, or opened from a link, is sound and can be solved in its par.
- A link opens exactly the puzzle that its maker solved.
- While the browser can save, a good link's puzzle stays in My puzzles, listed once, until it's removed, whatever other tabs are doing.
- Only a reload, or an edit in another tab, takes away a tab's workshop Undo.
- A click, drag or touch on the workshop's board uses only the tool that it began with, once at most, and only where the maker pointed.
- Nothing done to one puzzle, or to the draft, changes another's score or attempt.
- Using a gap changes nothing in the draft but its gap and its solution, and one undo restores both.
- Using a gap changes no score, no saved attempt and nothing in My puzzles.

**Building.** There's one draft, which every tab shares and which outlasts a reload. It starts blank, or as a copy of any puzzle's start and title. Replacing it doesn't ask first. Every edit can be undone, until a reload or an edit in another tab. Solving the draft isn't an edit, in any tab. A reload in the workshop stays there. A new tab, or a reload outside the workshop, shows the puzzle that was last opened in any tab.

| The maker sets | From | To |
|-|-|-|
| The board | 1 by 1 | 10 columns by 8 rows |
| Stars, and machines | none | six of each |
| The title, in Unicode code points, without spaces at its ends | 1 | 40 |
| The gap, either way | 0 | 99 |
| A twin's age, or a machine's clock | 0 | 99 |
| A gate's shut and open times | 1 | 24 |
| A shuttle's pace | 4 | 24 |
| A shuttle's reach, in any heading | 1 | 9, which spans the widest board |
| A tree's ripening tick | 1 | 99 |

A field makes its edit at Enter or when it's left, and turns down an entry that's out of range. A star or a machine replaces the one that's on its square. Shrinking the board removes what falls outside it.

**On the board,** a click or a drag finishes with the tool that began it, and a key only chooses the next. It's a drag once the pointer has left the place where the pressed square was, and has gone more than 4 pixels. A click that also ends an entry makes that edit first, and then uses the tool on the square that was pressed, unless a resize has removed it. A pinch zooms with any tool in hand, and edits nothing. A second finger, wherever it lands, drops the first one's drag.

**A sound draft** has both twins, and every star, gate and tree, on deck. Only the twins share a square. Each shuttle's track is inside the board, over empty space and clear of other tracks. It doesn't start at a reunion. An unsound draft can't be tried, and the page says what's wrong and marks the squares.

**Trying it** has no hints, score or saved attempt, and leaving a trial doesn't ask first. A reunion within 200 moves lets the draft be shared, and the shortest is its par. Any edit but the title's withdraws that solution, and undoing the edit restores it. Something that leaves the draft as it was isn't an edit.

**Using a gap.** When a trial's moves leave the twins on one square at another gap than the requested one, "Use this gap" or G makes it the draft's gap, and those moves its solution. That's one edit. The trial shows its reunion, and asks for the new gap from then on. Its own Undo goes back through those moves, but not to a route that was started over from. A gap can't be used if it's beyond 99, if the trial has passed 200 moves, or if the twins start together at that gap, which would be unsound. Then the button is dimmed, and a sentence beside it says why. If the twins met at the used gap earlier in the route, the solution and the trial end at that first meeting, and the page says so beside the button. Such a meeting doesn't rescue a trial that has passed 200 moves.

**A link** holds the puzzle and its solution after the `#`, so no server sees it. Opening one adds the puzzle to My puzzles, opens it and clears the address, so a reload shows whichever puzzle was last open. A link that's damaged, breaks a rule or isn't solved by its solution is refused, and changes nothing saved.

**My puzzles** lists a puzzle once, with its first title and its shortest solution. Links are the same puzzle if they differ only in those, and the order in which pieces were placed makes no difference. The oldest comes first, and links that are opened at the same moment may be in any order. Each has its own score and attempt, which go when it's removed. Removing the open one shows puzzle 1. Beating par doesn't change par, and hints keep to the maker's solution until the player leaves it. A made puzzle never counts as one of the twelve.

## What's proved

These hold for every puzzle and move, and not just for the twelve.

- **Rates.** A square's rate is exactly what the first rule above gives, and adding a star never speeds time up.
- **Clocks.** In a move, every twin, star and machine gains exactly the rate of its square. None runs backward.
- **Machines.** A move changes nothing about a machine but its clock. By that clock, a gate is shut and then open for its set times, a shuttle goes to the end of its track and back, and a tree is ripe from its set tick on. Each acts just when its countdown runs out. One move can take a clock past that tick, and even right over a gate's opening.
- **Which moves are allowed.** Before the reunion, a move is accepted if and only if it steps onto deck or a shuttle, not into a shut gate, and any star there can be pushed. A push needs bare deck beyond the star, and a strong twin if it's a neutron star. A refusal's reason is a true one, and a refused move changes nothing.
- **What a move shifts.** One twin steps one square, and no star shifts but the one that he pushes. A twin who is then on a shuttle goes where it goes, whether or not he was the one who stepped. Nobody is left in empty space.
- **Stars.** From a sound start, each star stays on the deck, with its square to itself.
- **Fruit.** A twin is strong after a move if and only if he already was, or he spent it under a tree that's ripe by its end.
- **Reunions.** It's a reunion if and only if the twins share a square with the requested gap. No move is accepted after one.
- **The chart's record** gains each move, whether it was a push, and the twins' true ages. It keeps the earlier ones.
- **Scores.** No best is below 1. A score is only recorded at a reunion, and leaves the lower of it and the old best. One is only forgotten after a yes to a question. Neither changes another puzzle's score. No two made puzzles are saved under one name, nor any under the name of one of the twelve.
- **Hints.** The search skips a position that's like one it has seen, and that loses no route: the same moves lead to a reunion from both.
- **Soundness.** A draft is found sound if and only if it keeps every rule for a sound draft. Telling where the board ends, for a shuttle's track, is only tested. So is which faults are listed and which squares are marked.
- **Made puzzles.** Every puzzle that's shared, or opened from a link, is sound and within the limits. Its solution has 1 to 200 lawful moves, and ends at its first reunion.
- **Links.** The code after a link's `#` opens exactly the puzzle, title and solution that were shared.
- **The draft.** An edit by a tool or a number withdraws the solution if and only if it changes the puzzle. Solving it again never lengthens par. Solving is never taken for an edit, and a change by a tool or a number always is.
- **Using a gap.** The new draft differs only in its gap and its solution, which is the played route as far as its first reunion at that gap. The draft is sound, and that solution solves it. A gap that was reached is refused if and only if it's beyond 99, the route has over 200 moves, or the twins start together at it.
- **My puzzles.** Adding a puzzle that's found in the list adds no row, keeps its first title and the lower par, and changes no other row. Any other is added at the end. The list that's worked out from the saved links has each of their puzzles exactly once, and no other. Finding those links in storage is only tested.

### Where the proofs stop

- **Panics.** The proofs say nothing about a call that panics. Overflow, indexes and the ranges of types are checked at run time wherever they aren't proved, and a failed check undoes that key press or click.
- **The page.** The proofs are about the rules. That the page gives those the right puzzle, moves and gap, and draws their answers, is only tested. So is that it shares the draft that it shows, and puts a link's whole code in the address and reads it back. The two proofs of when a score is recorded or forgotten rest on Stet's experimental model of a page.
- **Saving.** That scores, attempts, the draft and My puzzles are saved and come back is only tested, with several tabs at once too, though restored moves and solutions go through the proved rules again. So is that playing, removing a puzzle or using a gap leaves the other saved work alone, and that a damaged score costs no other. The compiler does check that using a gap saves nothing except by replacing the draft, but not what that replacement writes.
- **Undo** is only tested, in a game and in the workshop. That includes bringing back the old gap and its solution in one step, and what ends it in another tab.
- **The workshop.** What each tool does is only tested, as are which edit a click, drag or touch makes, renaming or replacing the draft, and that every value up to a limit is accepted. So are that only a trial offers "Use this gap", and which reason it gives for a refusal.
- **Hints.** The rest of the search, and the choice of which move to suggest, are only tested.

## What's only tested

- **The puzzles.** Each can be solved in its par and in no fewer moves, which a test finds by trying every shorter route. Each starts with its stars alone on the deck, and keeps its shuttles off the deck and off each other's tracks.
- **What the page shows.** At every move of each solution and of two detours, page tests read back the board, the timetable and the twins' cards, and compare them with the proved rules. They read the chart at the end of each. Others compare with answers worked out by hand.
- **Playing.** Generated runs of moves, undo, redo, starting over, changing puzzle, reloading and moves in a second tab are compared with a plain model, scores and saved attempts included. Damaged scores are generated too. Clicks, other damaged saves, full storage and the layout on a phone have examples.
- **The workshop and links.** Page tests build, try, share, open and remove puzzles, use a trial's gap, and compare with figures worked out by hand. They cover the mouse, a finger, a pinch, the keyboard, two tabs, refused links, and the largest draft on a phone. Generated runs check that three puzzles of one title keep their own scores and attempts, that links which load at the same moment cost no puzzle or score, and that two tabs' Undo and Redo agree with a plain model. Generated clicks, drags and touches, with a second finger, a tool's key or an unfinished size, each have to make just the edit that was meant. One link is cut and changed at every character, and one is written out, so that links already sent go on opening.
- **Hints.** Routes that are found after random wandering are lawful and end in a reunion. Page tests follow the hints to the end in three puzzles. In two, generated runs check that moves which were undone don't make that way longer. The search is limited, so "No way turned up" doesn't mean that there is none. Expect it early in the last puzzle, where the hint then says how far to undo, or keeps to your own earlier moves if a way was found from them.

How the sound sounds isn't checked at all, and nor are the colors, the animation or the shapes of the pieces.

## The code

| In site/src | What it has |
|-|-|
| rules/ | The game and its claims, with no vars or views. Start with moves.stet and laws.stet. The puzzles are in puzzles.stet, and the proof behind the search is in fingerprint.stet. A player's puzzle goes through design, soundness, draft, made and link, and reached.stet gives it a trial's gap. press.stet turns a click or a drag into an edit |
| workshop/ | The draft's state, in bench.stet, and the views that edit it |
| shelf.stet, my_puzzles.stet, arrival.stet, share.stet | The list of made puzzles, and the links that come and go |
| game.stet, hint.stet | The state, and what a player can do to it |
| board/ | The drawing of the board |
| panels/ | The request, the timetable and the chart |
| app.stet and the rest | The page around them |

The page uses Stet's look, icons, dialog, menus, tooltips, shortcuts and extra/undo. It leaves extra/data_table, since the timetable is at most six drawings with nothing to sort, and My puzzles is a list of titles and buttons with no columns. It leaves toasts, since news comes with every move and is easier to read in one fixed line. And it leaves tabs for the row of puzzles, since they would take the arrow keys from the twins. The workshop's cursor doesn't use list_keys, which moves along one axis. My puzzles doesn't use storage.records, which loads after the page is drawn, so that a reload would show puzzle 1 before a made puzzle.
