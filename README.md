# The Albatross Reunion

A logic puzzle. Albatrosses stand on a hexagonal grid, each with a dance of its own and a partly
hidden ranking of the dances that it admires. Pair every bird with a neighbor, and fill in the
blanks, so that no two neighbors would both rather dance with each other than with their partners.

- **Pair** two birds by dragging one to the other, or by clicking between them. A right click, or
  the Rule out tool, crosses a couple off.
- **Fill a blank** by clicking it. Click a bird for a card that has the same moves as buttons.
- **Ask for a hint,** and the birds act out what a wrong couple would lead to. Hints also point out
  mistakes, and explain the blanks.
- There are four shores, of 8 to 22 birds, with 999 colonies on each. The browser saves your marks.
  It can all be played by keyboard, and `?` lists the keys.

It's a page of HTML and SVG, written in Stet. Stet's pages are experimental, and this one has only
been tried in Chromium.

    stet run --watch        # serves the page
    stet test               # runs the tests
    stet prove              # proves the claims
    stet release            # writes the site to site/dist
    slow/every_colony.sh    # checks all 3,996 puzzles, which takes a minute or two

## The rules

1. Every bird ends with exactly one partner, on an adjacent hexagon, and a ranking without ties.
2. Two neighbors are flagged as eloping only when the known rankings show that each strictly prefers
   the other's dance to its partner's.
3. A glance means that in the answer, the admirer strictly prefers its neighbor's dance to its
   partner's, and that neighbor strictly prefers its own partner's dance to the admirer's.
4. A colony is settled when everyone is paired, every blank is filled, every glance fits and nobody
   would elope.

The brief left some things open, and these are the choices made here.

- The known rankings include the player's guesses, and whatever holds however the blanks are filled.
  A known favorite beats a dance that's still hidden, for instance.
- A single bird doesn't elope, since it has no partner to leave. Nor is a bird tempted by the dance
  that its partner does too.
- Only some of the true glances are shown, so the lack of one says nothing.
- A colony is made afresh from its shore and number, and only the marks are saved. So a change to
  the generator or the solver can put different birds under marks that someone has saved.

## What's proved

- A bird never has more than one partner, and that partner is a neighbor who has it in return. Which
  hexagons count as neighbors is only tested.
- No ranking holds a dance twice, and a complete one puts any two dances in exactly one order.
- If the rules flag two birds, then both strictly prefer each other's dance to their partner's,
  whatever their blanks turn out to hold.
- A colony counts as settled exactly when rule 4 holds. Whether a glance fits is only tested.
- No move changes a bird's nest, its dance, or a place that the puzzle gave. That a legal move takes
  effect is only tested.
- A hint's scene has two birds fly off only if the rules would flag them on the board that it shows.

## What's only tested

- Each colony has exactly one answer. A brute-force search checks 42 colonies in the tests, and all
  of them in slow/every_colony.sh. The generator keeps only those that the solver can finish without
  guessing.
- A partly hidden ranking shows every preference that it implies. The test tries all rankings.
- Following the hints leads to the answer, from a fresh board or a scribbled one, and their words
  match examples that were checked by hand.
- All that the page draws and does: clicks, drags, keys, undo, saving, two tabs and a phone's width.
  The animations have no tests.

## The code

It's all in site/src.

| Part | Files |
|-|-|
| The rules | dance, ranking, hex, colony, rules, board, game |
| Reasoning, puzzles and hints | demands, refute, solver, shore, generate, hints, scenes, words |
| State | logbook, session, theater |
| The island | layout, island, ground, nest, albatross, token, borders, acting |
| Around it | app, chart, toolbar, status, profile, captions, guide, victory |

The page uses Stet's look, icons, tabs, dialog, tooltips, shortcuts and extra/undo. It leaves out
extra/sortable, because a ranking has fixed places and empty ones, and so isn't a list to reorder.
It leaves out extra/zoomable too, because that pans on a drag or an arrow key, and here those pair
and choose birds. On a phone, the browser's own pinch zooms in.
