# The Albatross Reunion

This is a logic puzzle that you play in a browser. Albatrosses stand on a hexagonal grid, and each
has a dance of its own and a partly hidden ranking of the dances that it admires. You pair every
bird with a neighbor and fill in the blanks, so that no two neighbors would elope. There are four
shores, with 999 colonies on each, and a colony has from 8 to 22 birds. Each has just one answer.

The puzzle has four rules.

1. Every bird ends with exactly one partner, on an adjacent hexagon, and a ranking without ties.
2. Two neighbors are flagged as eloping only when the known rankings show that each strictly prefers
   the other's dance to its partner's.
3. An eye between two birds is a glance. It means that in the answer, the admirer strictly prefers
   its neighbor's dance to its partner's, and that neighbor strictly prefers its own partner's dance
   to the admirer's.
4. A colony is settled when everyone is paired, every blank is filled, every glance fits and nobody
   would elope.

## Start it, and settle a colony

You need Stet, and Node 22.15 or later. Run this in the project's folder, and then open the address
that it prints. Stet's pages are experimental, and this one has only been tried in Chromium.

    stet run --watch

A new browser opens on Sandbar 1. Each bird's ranking is under it, with its favorite dance first.
Dot glances at Ben and at Eli. These are the birds and their own dances.

    Ada (Sky Call)    Ben (Wing Fan)    Cleo (Wing Fan)
             Dot (Sky Call)    Eli (Strut)
    Finn (Strut)      Gus (Bow)         Hana (Bow)

1. Click between Ada and Ben to pair them. The page says "Dot’s glance at Ben doesn’t fit." Ben has
   to prefer its partner's dance to Dot's, but Ada and Dot dance alike. Press Undo.
2. Ada's only other neighbor is Dot, so pair those two. That leaves Finn with Gus, Hana with Eli, and
   Ben with Cleo. Pair them too, and the tally says 4 of 4 couples.
3. Dot glances at Ben, and so ranks Ben's Wing Fan above Ada's Sky Call. Click Dot to open its card,
   and choose the Wing Fan 2nd and the Sky Call 4th.
4. Eli doesn't return Dot's glance, and so ranks Hana's Bow above Dot's Sky Call. Click Eli, and
   choose the Bow 1st and the Sky Call 3rd.
5. Click Gus, and try the Bow 1st. The page says "Gus and Hana would elope." So choose the Wing Fan
   1st and the Bow 4th instead.

The page now says "The colony is settled", and the Sandbar's tab shows ♥1 ★1. The heart is for
settling the colony, and the star is for doing so without help.

You can also pair two birds by dragging one to the other, and fill a blank by clicking it. A right
click, or the Rule out tool, crosses a couple off. It can all be played by keyboard, and `?` lists
the keys. If you're stuck, a nudge says how many marks are wrong, and a hint has the birds act out a
mistake or the next step. The browser saves your marks, and "How to play" can save them to a file.

## What's proved, and what's only tested

Stet's compiler proves these things for every input.

- Two birds are flagged just when rule 2 says so, and a colony is settled just when rule 4 holds.
- No move that a hint offers makes a wrong mark or erases a right one, and a nudge tells of a mistake
  exactly when there is one.
- Recording a move, noting help and loading a file never take a heart or an earned star out of the
  logbook, which is the game's record of each colony's marks, heart and star.

Two things are checked on every call, and the page would panic if they failed. One is that there's a
hint until the colony is settled. The other is that a colony has exactly one answer, the one that the
hints use. The generator's search isn't proved, but the check that it ends with is.

The proofs don't cover the page. So it's only tested that the page uses the right board, shows what
the rules say, and keeps the logbook in the browser and in step between tabs. It's also only tested
that a hint's words are true, and how much of a damaged save is kept. No proof rules out a hang or a
panic. [The proofs and tests in full](#the-proofs-and-tests-in-full) has the exact terms.

## The rules in detail

SPEC.md leaves some things open, and these are the choices made here.

### The board

- The known rankings include the player's guesses, and whatever holds however the blanks are filled.
  A known favorite beats a dance that's still hidden, for instance.
- A single bird doesn't elope, since it has no partner to leave. Nor is a bird tempted by the dance
  that its partner does too.
- Only some of the true glances are shown, so the lack of one says nothing.
- Pointing at an eye or a flag shows its words above or below the two nests, clear of both rankings
  and dance badges. A click goes through any tooltip to what's under it.
- Start over doesn't ask first. It can be undone until the player opens another colony, loads a file
  or reloads.

### Hints

- When a hint shows two birds eloping on the player's board, that's its whole story. It blames a
  guess that gave one of them a false liking, and blames a couple only if both likings are real.
- Any other hint that erases a mark supposes that the couple, cross or guess is right. It tells a
  story that ends in trouble: an elopement, a glance that can't fit, or a bird with nobody left. If
  a guess leaves the bird's other blanks two ways to go, it tries both, even if they fail alike.
- If the trouble only shows after other deductions, they come first, a line each, starting from the
  clues and the player's right marks. They show on the island, but the button only erases the mark.
- A story has no deduction that it could do without, though there may be a shorter story. It spends
  no line on saying that two birds with an eye between them can't be a couple.
- At each line, and when the screen is turned, the page scrolls if it has to, so that the whole line
  and the whole island are on the screen together, down to 568 by 320 and 320 by 568. The island
  shrinks if the hint's tallest line needs the room.

### Nudges

- The first nudge says how many marks are wrong, where each couple, cross and guessed place is one.
  Later ones name and light one bird, and say what the hint would do there: fix a mistake, find its
  partner, rule out a neighbor or fill in its ranking. Of two birds that the hint would pair, it's
  the one with nobody else left. Otherwise, or if that's true of both, it's the first in the alphabet.
- A nudge dims nobody, and stays while birds are chosen. A change of marks or colony, Escape or a
  hint closes it, and the next is a first one. Asking for a nudge closes a hint.

### Hearts and stars

- A colony that has once been settled is won from then on, whatever happens to its marks, and adds
  one to the ♥ on its shore's tab. "The colony is settled" shows only while the board is settled.
- A colony that's settled before any nudge or hint has been shown for it also earns a ★, for good.
  Flags and "How to play" aren't help. A line by the tally says where the colony's star stands.
- Help counts as soon as it's shown, and Undo, Start over, a reload and other tabs don't forget it.
  It isn't a move, so it changes no marks, Undo or Redo in any tab.
- A save from before there were stars doesn't say who had help, so each colony that has marks or a
  win in it counts as helped.
- When two records of a colony are **joined**, it's won if it's won in either, and its star is earned
  if it's earned in either. Otherwise the star is gone if either has had help.

### Saving, and other tabs

- A colony is made afresh from its shore and number, and its birds aren't saved. So a shore and a
  number must always give the same birds and clues.
- Two tabs share one colony, so opening a colony in one opens it in the other.
- A tab **catches up** by taking the open colony and the marks from the browser's save, and joining
  its own hearts, stars and help with the save's.
  - A tab that has missed a load, or another's moves in its colony, as a frozen tab does, catches up
    at its next move, and doesn't make that move. It also catches up just before help that would
    cost a star.
  - A tab whose save has failed catches up when another tab saves. Its unsaved marks stay until
    then, and may be lost then. A reload forgets them, and any help that wasn't saved.
- While the browser has room, a move saves every heart and star that its tab shows, even if the tab
  slept while the save was damaged or lost. If the save is gone, that tab saves its marks again too.

### A damaged save

- Damage within one colony's saved marks costs those marks at most. Every win and star that can be
  read is kept. A colony whose record of help can't be read counts as helped.
- If the save is lost or can't be read at all, the page starts afresh. It forgets every mark, heart
  and star, and also who had help, so every star can be had again. The same goes for one colony, if
  its shore or number can't be read.
- Whatever the save holds, the open colony can be played, and no colony counts twice. A colony that's
  listed twice is damage. Its entries are joined, and it keeps the marks of the one with more that
  can be read, or the earlier on a tie. The last entry still says which colony is open.
- After any damage, the page says that saved progress couldn't be read, until the player dismisses
  that, makes a move or loads a file. A move, a lost star or opening another colony saves what could
  be read, and the message doesn't come back after that.
- The damaged text is kept under "albatross-reunion.unread", while there's room for it. That copy
  gives way just when its room lets a save or a load fit. Stet keeps a second copy, under
  "albatross-reunion.replaced", which goes by the same rule and gives way first.

### Progress files

- Save progress downloads one file with all four shores, and changes nothing in the game. The file
  has every heart and star that the browser has saved or the tab shows. It has any moves that the
  browser couldn't save, unless another tab has saved since, and of a damaged save it has what could
  be read.
- Load progress says how many hearts and stars a file holds, and asks first. Load then opens the
  file's colony, replaces every colony's marks with the file's, and joins the file's hearts, stars
  and help with this browser's. So it takes away no heart or star, and forgets no help.
- A load closes "How to play". In every tab it closes any nudge or hint and leaves nothing to undo or
  redo, even if the board looks the same.
- A file is refused whole if any of it can't be read, if a mark in it has no place on its shore, or if
  it lists a colony twice. One that the browser has no room for is refused when Load is pressed. A load
  that's canceled or refused changes nothing.

### Limits

- A browser that's killed may lose the last minute of play.
- The save is one value in the browser's local storage. Settling every colony by its hints would fill
  about 4.3 MB of the 5 MB there is. Crossing off every other couple in every colony comes to about
  6.8 MB, and so outgrows the browser.
- A version of the page from before the stars takes a newer save for a damaged one. It keeps the
  marks and the wins, but a move in it drops the stars, and the record of help.
- The page doesn't notice damage that still spells a possible save, such as one bird's number for
  another's, or a progress file that was edited by hand and can still be read.
- A file can't know of help that was shown in some other browser since it was saved.

## The proofs and tests in full

### Proved

**The rules**

- Two birds are neighbors exactly when they stand across one of a hexagon's six sides. A bird never
  has more than one partner, and that partner is a neighbor who has it in return.
- No ranking holds a dance twice, and a complete one puts any two dances in exactly one order.
- The rules flag two birds exactly when they're neighbors and both strictly prefer each other's
  dance to their partner's, whatever their blanks turn out to hold.
- A glance that's called met keeps rule 3, however the blanks are filled and the single birds are
  paired. One that's called broken can't keep it in any of those ways.
- A glance is called met as soon as both birds are paired and sure to feel as rule 3 says, and broken
  as soon as one is paired and sure to feel the opposite. Once both are paired and have no blanks,
  it's one or the other.
- A colony counts as settled exactly when rule 4 holds.

**Moves and marks**

- No move changes a bird's nest, its dance, a glance, or a place that the puzzle gave.
- A legal move makes or erases its mark. It changes nothing else, except that a new couple leaves
  its former partners single, and a guessed dance leaves its former place. Any other move does
  nothing, and nor does one that repeats a mark.
- A game that's rebuilt from its marks has the same couples, crosses and rankings.
- Recording a move, or opening a colony, leaves every other colony's marks alone. A colony opens with
  the marks that were recorded for it.
- Neither takes away a heart. A heart is only added by a move that's recorded as a win, and only to
  that move's colony. That the page records a win just when the board is settled is only tested.
- A move is refused, and changes nothing, exactly when the logbook has marks for its colony other
  than those that it was made from, as when another tab has moved first.
- Whatever text the save holds, the logbook that's read from it lists each colony once. Moves, help,
  opening a colony and loads keep it so. Such a logbook never refuses a move that's made from the open
  colony's own marks. Which of two entries is kept, and that the damage is reported, is only tested.

**Stars**

- A star that's still to be had is earned when a win is recorded for its colony, and is gone when help
  is. No other move, help or opening of a colony changes any star.
- So play never takes away an earned star, or brings back one that's gone. A load can bring one back,
  if it's earned in the file.
- Recording help changes no marks and no hearts.
- That the page records help before it shows any is only tested. So are the counts of hearts and stars,
  on the tabs and for a file.

**Progress files**

- A saved file reads back with every colony as it was, so long as each is listed once, and each mark
  passes the check that it fits its shore. That check is only tested: that it passes the marks a player
  can make, and no mark that names a missing bird or border.
- A file is read whole or not at all, and one that lists a colony twice is never read.
- After a load, the file's colony is open, and the marks are the file's and no others.
- A colony then has a heart exactly when it had one before or has one in the file, and likewise a
  star. A star is still to be had only if it is in both.
- That the page asks first, and that a canceled or refused load changes nothing, is only tested.

**Hints**

- Each couple, cross or place that the solver deduces holds in every answer that the board allows. So
  does each earlier deduction that's found for a story.
- Each move that a hint offers either makes a mark that's in the answer, or erases one that isn't.
- A hint only pairs two birds if one of them has nobody else left.
- A hint that erases a mark has at least one line before its verdict.
- A hint's scene has two birds fly off only if the rules would flag them on the board that it shows.
- The rest of a story is only tested: that its words are true, that the trouble it names really
  follows, and that it tries every way to fill a bird's other blanks.

**Nudges**

- There's a nudge unless the colony is settled. A first one counts the player's marks that aren't in
  the answer. That no cross is counted twice is only tested.
- A later one gives just one bird and what the hint would do there: fix a mistake, find its partner,
  rule out a neighbor or fill in its ranking. The bird is chosen as [Nudges](#nudges) says.
- Either kind tells of a mistake exactly when there's a wrong mark. Their words are only tested.

### Only tested

slow/every_colony.sh checks the first three for all 3,996 colonies.

- The generator does give a colony, and a brute-force search agrees that it has one answer. `stet test`
  runs that search on 42 colonies.
- Each colony is the one that was published. `stet test` checks them all as native code, and one from
  each shore in the page. The script checks them all as JavaScript.
- The solver always finds a step, each sentence of a hint is true of the board that it's about, its
  reasons lead to its conclusion, and its button does what it says. A story that erases a mark ends
  in trouble, in each way that the bird's other blanks can go, and falls apart without any one of its
  earlier deductions. fact_check.tests reads the words back to check all that, for each wrong couple,
  cross and guess by itself, and from a fresh board and two half-played ones. `stet test` tries 110
  colonies that way, and random boards that are full of wrong guesses.
- Each move of a hint erases one mistake while there are any, and after that adds one right mark.
- Damage to one colony's saved marks costs nothing else. The tests slip and cut them at every place,
  and put noise and other JSON there. If the damage breaks the JSON and also spells a colony's whole
  heading, then the damaged colony's win goes to that one, which then counts as helped.
- A colony counts as helped if its record of help can't be read, or if it has marks or a win in a
  save from before the stars.
- A glance is called broken at once if one bird's partner dances as the other bird does.
- While the browser has room, a move saves every heart and star that its tab shows, and a file has
  those and the browser's. Two tabs take random turns against a model, while room comes and goes.
- The copies of a damaged save give way just when that makes room, under Chromium's real limit.
- The words of eyes and flags hide no clue of their two birds, on one colony of each shore and three
  screens. A hint's lines show whole, for one of each shore's wordiest stories on four tight screens.
- All that the page draws and does, and so that it shows what the rules say: clicks, drags, keys,
  undo, the browser's storage, progress files, two tabs and five sizes of screen. Neighbors are drawn
  side by side on every shore. Of the animations, only the end of the lovers' flight is tested.

## The code

It's a page of HTML and SVG, written in Stet.

    stet test               # runs the tests
    stet prove              # proves the claims
    stet release            # writes the site to site/dist
    slow/every_colony.sh    # checks all 3,996 puzzles, which takes a few minutes

published.tests holds each colony's checksum. Run slow/every_colony.sh after any change to the
generator or the solver, or to Stet's version.

The code is all in site/src, and the longer lemmas are in site/src/proofs.

| Part | Files |
|-|-|
| The rules | dance, ranking, hex, colony, rules, board, game |
| Reasoning and puzzles | demands, refute, solver, argument, shore, generate |
| Help | hints, scenes, nudges, words |
| Saving | logbook, autosave, salvage, copies, backup |
| What's being played | session, theater |
| The island | layout, island, ground, nest, albatross, token, borders, acting |
| Around it | app, chart, toolbar, status, profile, captions, fitting, guide, progress, victory, damage |
| Helpers for the tests (.tests) | samples, marking, playing, storing, screens |

Spec functions and the tests' models repeat some of the code that they check. Keep them apart from
it, so that one slip can't change both.

The page uses Stet's look, icons, tabs, dialog, tooltips, shortcuts, extra/undo and the file button
of uploads. It leaves out these parts.

- The rest of uploads, since a file is only read, and isn't sent anywhere.
- extra/sortable, since a ranking has fixed places and empty ones, and so isn't a list to reorder.
- extra/zoomable, since it pans on a drag or an arrow key, and here those pair and choose birds. On a
  phone, the browser's own pinch zooms in.
- widgets/toasts. On a phone, a toast about a damaged save would float over a hint's lines. A nudge
  has to stay until it's closed without covering the island, and a file's refusal belongs by the
  button that chooses another.
