# Reviews

## 2027-01-08, at 012e7f0

Two bugs, both about saved progress. The first needs a full browser, and the second a damaged save.
None was found in the rules, the hints or ordinary play.

### Bugs

**1. A tab whose save has failed once can stop saving for good, and its progress file then leaves
out saved hearts.** Open Sandbar 1 in tabs A and B, with no save. In A, pair Ada and Dot. Fill the
site's local storage under another key, and pair Ben and Cleo in A, which says "Your changes couldn't
be saved on this device." Remove that key, so that there's room again. (Wait a few seconds after
filling and after removing, for the other tab to hear of it.) Then do either of these.

- In B, go to colony 2 and settle it. In A, press Save progress.
  - Right: the file has colony 2's marks and heart. README.md says that it holds all four shores, and
    a player who's told that saving failed is likely to rely on it.
  - Seen: the file has Sandbar 1 alone, and no heart, though the browser's save has colony 2 won.
    Nothing says that the file is short.
- In A, dismiss the message. In B, pair Eli and Hana. In A, settle Sandbar 1 without help, go to
  colony 2, make a move and reload.
  - Right: ♥1 ★1, since there's room, and a star is kept for good. With one tab, saving does start
    again once there's room. README.md also says that two tabs share a colony, and that a tab that has
    missed moves catches up at its next.
  - Seen: A never shows B's move, and saves none of its own. It shows ♥1 ★1 with no further warning.
    After the reload there's no heart or star, and the only couples are Ada and Dot, and Eli and Hana.

**2. A save that lists a colony twice gives a board that ignores every move, with no message.**
Settle Sandbar 1, go to colony 2, and pair Ada and Ben. In the save, change `"number":2` to
`"number":1`, and reload.

- Right: the page says that saved progress couldn't be read, and can be played. README.md promises
  that after any damage, unless it spells a possible save, and the page never lists a colony twice.
- Seen: no message. Sandbar 1 opens with Ada and Ben paired. Pairing, Start over and a hint's button
  all do nothing, even after another reload, until the player opens another colony.
- If colony 2 was won too, Sandbar 1 counts twice. The tab shows ♥2, and drops to ♥1 when colony 1 is
  opened.
- A progress file with the same slip is accepted, and gives the same dead board.

### For the owner to decide

README.md gives each of these as a rule or a limit. Each was tried, and could hurt a player.

- **An older file isn't a rollback,** though the ticket asks for one. Later hearts, stars and help
  stay. This is README.md's open question.
- **A load erases later marks for good.** Loading a file from before the first move left a won
  Sandbar 1 with an empty board. The dialog warns of that, but no copy is kept, and it doesn't show
  how much would go. Marks from two devices can't be combined.
- **A file gets round help.** Save, take every hint, load the file in a private window and copy the
  answer there. Loading that window's file turns the first browser's lost star into an earned one.
- **A good file doesn't mend a damaged record of help.** If "to_be_had" is misspelled in the save, that
  star is gone. It stays gone after loading a file in which it's still to be had.
- **Help is forgotten** by a reload if the browser is full, and by a save that can't be read at all.
- **A changed digit isn't noticed,** in a file or in the save, if it names another bird or colony.
- **One move in a page from before the stars erases the stars.** With that version in a second tab,
  ♥1 ★1 became ♥1.

### What was tried

All but the last were in Chromium, on the released site.

- About 1,000 random drags, crosses, guesses and undos, on two colonies of each shore, 999 among them.
  After each, the flags and glances agreed with a separate brute-force model of SPEC.md and rule 3.
  Each board came back from a reload, and from a file in a new browser. On four, the nudge's count was
  right, and the hints led to a stable answer.
- Files with a byte order mark, CRLF or sorted keys, which are accepted. Files that are doubled, nested,
  in UTF-16, 200,000 brackets deep, out of range, from a later version or 700 MB of noise, which are
  refused. Loading twice, and replacing the file while the page asks.
- A 4.2 MB file with every colony won, at 320 by 568. It loads in 2 s, and another tab shows it.
- Full, blocked and cleared storage, a frozen tab, the Back button, and help in another tab while the
  page asks about a load.
- N, H and Undo's key under both dialogs, and double clicks or taps on Load, "Another colony" and a
  hint's button, on eight sizes of screen. None cost a star or made a stray mark.
- Opening all 999 Headland colonies. The slowest took half a second.
- fact_check.tests' reader, on the hints for 40 boards of every colony, each with a random share of
  the right marks and up to three wrong ones. No hint panicked or said anything false.

## 2027-01-08, a second review, at 16919c1

This one looked where the first didn't. It found one more bug, which needs a large save that's been
damaged. The code hasn't changed since the first review, so that one's two bugs are still open.

### Bugs

**1. After a large save is damaged, the page's own copy of it stops a good backup from loading, and
can stop saving too.** Start with a save that has all 3,996 colonies won. (Mine was 4.4 MB, and gave
each colony the marks that hints leave in its shore's first.) Press Save progress. Cut the browser's
save to its first half, and reload. The page reports the damage, and about 1,400 hearts are gone.
Choose the file, and press Load.

- Right: the file loads, and every heart and star is back. This browser held just that progress
  before the damage, and holds nothing but the game's own data. The ticket asks for loading to work
  with every colony settled, and README.md says that the copy of a damaged save is only kept if
  there's room for it.
- Seen: "This browser has no room to keep that progress, so nothing was loaded." It's the same after
  Dismiss, a move and a reload, and with a save that's cut to a third. Nothing on the page frees the
  room, or says what has taken it. With "albatross-reunion.unread" removed by hand, the file loads.
- It also happens with no file. In a 2.6 MB save, with 2,898 colonies won, misspell one "couple",
  reload, and settle Headland colonies by hints. At the ninth, the page says that changes couldn't be
  saved, and a reload loses that heart. The save is then half the size that the browser allows.

### For the owner to decide

Each of these was tried. The first two come from limits and rules that README.md gives.

- **A player who crosses off every other couple outgrows the save.** README.md's 4.3 MB is for the
  few crosses that hints make. With all of them, every colony comes to 6.8 MB, and even a new browser
  refuses that file. There's no way to load just its hearts and stars.
- **One wrong letter outside a colony's marks can cost its heart or star.** In its shore's name it
  costs the whole colony, and in "star" an earned star. In "is_settled", for a colony with no star, it
  leaves a board that says "The colony is settled" and has no heart. The damage is reported.
- **An eye's tip hides the two rankings that it's about.** On Sandbar 1 at 1280 by 800, point at the
  eye between Dot and Eli. The tip covers three of their four blanks, stays while the pointer moves to
  one of those, and takes the first click there.
- **A small phone cuts off the longest lines of a hint.** On Headland 353, rule out Kai and Otto, and
  ask. The 11th line overflows its box by 31 pixels at 568 by 320, and by 10 at 667 by 375. No line
  that I tried was cut at 390 by 700, which is the size that the owner asked for.

### What was tried

All of it was in Chromium, on the released site.

- About 1,900 random steps shared between two tabs: drags, a card's buttons, Undo, Redo, Start over,
  help, other colonies, reloads, saves and loads. After each, both tabs agreed with a separate model
  of the marks, hearts, stars, Undo, Redo and which nudge is showing.
- A tap on every bird, blank and eyeless border of Headland 1 at 320 and 390 wide, with three sizes of
  finger. Double taps on "Try the Dunes", Dismiss, Cancel and "Back to the birds", on 12 screens. None
  made a stray mark or cost a star.
- Moves and hints by keyboard, and where the focus goes. Keys, the right button and a release off the
  island in the middle of a drag. Dark mode, forced colors, and the shores' tabs in large type.
- About 8,000 hints, nearly all after one random mark, on some 180 Lagoon and Headland colonies. The
  slowest took 0.16 s, and the longest had 31 lines. Five of the longest were followed on 16 screens.
- Deleting and replacing each character of a three-colony save that's outside its marks. Each slip
  was reported, and cost no other colony anything.
- A real save from the version at 34c690e, which keeps its birds, marks and wins on all four shores.
- Loading a file over plain HTTP, and with the site in a subfolder.
- With every colony won, a move, a save, and a load over the full save, each in under a second. Going
  through 800 colonies in one visit, with help in each, left the page using 5 MB of script memory.
