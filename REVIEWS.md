# Reviews

## 2027-01-08, at 012e7f0

Two bugs, both about saved progress. The first needs a full browser, and the second a damaged save.
None was found in the rules, the hints or ordinary play.

### Bugs

**1. A tab whose save has failed once can stop saving for good, and its progress file then leaves
out saved hearts.** Open Sandbar 1 in tabs A and B, with no save. In A, pair Ada and Dot. Fill the
site's local storage under another key, and pair Ben and Cleo in A, which says "Your changes couldn't
be saved on this device." Remove that key, so that there's room again. (Wait a few seconds after
filling and after removing, for the other tab to hear of it.) Then do either of these.

- In B, go to colony 2 and settle it. In A, press Save progress.
  - Right: the file has colony 2's marks and heart. README.md says that it holds all four shores, and
    a player who's told that saving failed is likely to rely on it.
  - Seen: the file has Sandbar 1 alone, and no heart, though the browser's save has colony 2 won.
    Nothing says that the file is short.
- In A, dismiss the message. In B, pair Eli and Hana. In A, settle Sandbar 1 without help, go to
  colony 2, make a move and reload.
  - Right: ♥1 ★1, since there's room, and a star is kept for good. With one tab, saving does start
    again once there's room. README.md also says that two tabs share a colony, and that a tab that has
    missed moves catches up at its next.
  - Seen: A never shows B's move, and saves none of its own. It shows ♥1 ★1 with no further warning.
    After the reload there's no heart or star, and the only couples are Ada and Dot, and Eli and Hana.

**2. A save that lists a colony twice gives a board that ignores every move, with no message.**
Settle Sandbar 1, go to colony 2, and pair Ada and Ben. In the save, change `"number":2` to
`"number":1`, and reload.

- Right: the page says that saved progress couldn't be read, and can be played. README.md promises
  that after any damage, unless it spells a possible save, and the page never lists a colony twice.
- Seen: no message. Sandbar 1 opens with Ada and Ben paired. Pairing, Start over and a hint's button
  all do nothing, even after another reload, until the player opens another colony.
- If colony 2 was won too, Sandbar 1 counts twice. The tab shows ♥2, and drops to ♥1 when colony 1 is
  opened.
- A progress file with the same slip is accepted, and gives the same dead board.

### For the owner to decide

README.md gives each of these as a rule or a limit. Each was tried, and could hurt a player.

- **An older file isn't a rollback,** though the ticket asks for one. Later hearts, stars and help
  stay. This is README.md's open question.
- **A load erases later marks for good.** Loading a file from before the first move left a won
  Sandbar 1 with an empty board. The dialog warns of that, but no copy is kept, and it doesn't show
  how much would go. Marks from two devices can't be combined.
- **A file gets round help.** Save, take every hint, load the file in a private window and copy the
  answer there. Loading that window's file turns the first browser's lost star into an earned one.
- **A good file doesn't mend a damaged record of help.** If "to_be_had" is misspelled in the save, that
  star is gone. It stays gone after loading a file in which it's still to be had.
- **Help is forgotten** by a reload if the browser is full, and by a save that can't be read at all.
- **A changed digit isn't noticed,** in a file or in the save, if it names another bird or colony.
- **One move in a page from before the stars erases the stars.** With that version in a second tab,
  ♥1 ★1 became ♥1.

### What was tried

All but the last were in Chromium, on the released site.

- About 1,000 random drags, crosses, guesses and undos, on two colonies of each shore, 999 among them.
  After each, the flags and glances agreed with a separate brute-force model of SPEC.md and rule 3.
  Each board came back from a reload, and from a file in a new browser. On four, the nudge's count was
  right, and the hints led to a stable answer.
- Files with a byte order mark, CRLF or sorted keys, which are accepted. Files that are doubled, nested,
  in UTF-16, 200,000 brackets deep, out of range, from a later version or 700 MB of noise, which are
  refused. Loading twice, and replacing the file while the page asks.
- A 4.2 MB file with every colony won, at 320 by 568. It loads in 2 s, and another tab shows it.
- Full, blocked and cleared storage, a frozen tab, the Back button, and help in another tab while the
  page asks about a load.
- N, H and Undo's key under both dialogs, and double clicks or taps on Load, "Another colony" and a
  hint's button, on eight sizes of screen. None cost a star or made a stray mark.
- Opening all 999 Headland colonies. The slowest took half a second.
- fact_check.tests' reader, on the hints for 40 boards of every colony, each with a random share of
  the right marks and up to three wrong ones. No hint panicked or said anything false.
