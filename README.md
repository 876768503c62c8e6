# Twins Out of Step

A puzzle in a web page. Time runs slowly near stars, and you can push the stars. Bring Castor and Pollux to one square with exactly the requested gap in their ages, past gates, shuttles and fruit trees that each keep their own time. There are twelve puzzles, and a chart of both lives grows as you play.

Step with the arrow keys, or click a square beside the selected twin. Walk into a star to push it. X switches twins, Z undoes, Y redoes, R starts over and H gives a hint. The browser keeps your best scores and which puzzle is open, but not the moves of an unfinished attempt.

    stet run --watch    # serves the page, and prints its address
    stet test           # needs Node 22.15 or later, and Chromium
    stet prove
    stet release        # writes the site to site/dist

It's HTML and SVG, written in Stet. Stet's pages are experimental, and this one has only been tried in Chromium.

## The rules

- A square's rate is 4, less the pull of each star, and never below 0. A star's pull is its mass (3, 4 or 5) less its distance in steps, and never below 0.
- A move steps one twin, who pushes any star in his way. There's no waiting. Then every twin, star and machine gains its square's rate in ticks.
- A push changes the rates before time passes. A shuttle and its riders age on the square that they're on, and move after that.
- Gates, shuttles and trees act only on their own clocks.
- A star only slides onto bare deck. Only a twin who has stood under a ripe tree can push a neutron star.
- A reunion needs one square and the exact gap, with the right twin older.
- No move turns a clock back. Undo isn't a move: it restores the whole world as it was.

## What's proved

These hold for every world and move, and not just in the twelve puzzles, unless a number overflows.

- In a move, every clock gains exactly the rate of its square, which is a whole number from 0 to 4. None runs backward.
- Time is slow just where a star is near, and adding a star never speeds it up.
- A move changes nothing about a machine but its clock. A machine does nothing until its countdown runs out, and acts when its clock reaches that tick. A shuttle stays on its track.
- It's a reunion if and only if the twins share a square with the requested gap. No move is accepted after one, and a refused move changes nothing.
- A move shifts one twin by one square, and only the star that he pushes. A twin on a shuttle is left out of this, and where it takes him is only tested.
- No move leaves a twin in empty space, lets one into a shut gate, or pushes a star off the deck or onto his brother. A step onto bare deck is never refused before the reunion.
- Only a strong twin moves a neutron star, and nobody becomes strong until some tree is ripe. That he has to be under it is only tested.
- The record behind the chart gains the twins' true ages at each move, and keeps the earlier ones.
- Recording a score never loses one or makes one worse.

## What's only tested

- The exact rates around each kind of star, and the machines' timetables.
- Every puzzle can be solved in its par. Nothing here checks that par is the fewest moves possible.
- What the page shows: the rates, ages, countdowns, timetable, chart and scores. Page tests read these back and compare them with answers worked out by hand.
- The keys and clicks, undo, saving, and the layout on a phone.
- Hints. Their search is limited, so "No way turned up" doesn't mean that there is none. Expect it early in the last puzzle, where the hint then says how far to undo.

How the sound sounds isn't checked at all.

## The code

| In site/src | What it has |
|-|-|
| rules/ | The game and its claims, with no vars or views. Start with moves.stet and laws.stet. The puzzles are in puzzles.stet |
| game.stet, hint.stet | The state, and what a player can do to it |
| board/ | The drawing of the board |
| panels/ | The request, the timetable and the chart |
| app.stet and the rest | The page around them |

The page uses Stet's look, icons, dialog, tooltips, shortcuts and extra/undo. It leaves extra/data_table, since the timetable is at most three drawings with nothing to sort. It leaves toasts, since news comes with every move and is easier to read in one fixed line. And it leaves tabs for the row of puzzles, since they would take the arrow keys from the twins.
