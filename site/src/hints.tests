// The examples are from the first colony on the Sandbar, which playing.tests draws.
import random
import ./logbook { Number }
import ./marking { half_played, right_and_wrong }
import ./shore { Shore }

fn script(moves: [Move], shore: Shore = :sandbar, number: Int = 1) -> List<Text> {
  puzzle = generate.puzzle(shore, number)
  found = hint(puzzle, Game(puzzle.start, moves)) else return []
  found.beats.map(beat => beat.line) + [found.advice]
}

// Takes each hint's advice until there's no more. Each move has to erase one mistake while there
// are any, and after that, add one right mark.
fn follow_hints(puzzle: Puzzle, edit current: Game) {
  for _ in 0..200 {
    found = hint(puzzle, current) else return
    expect found.beats.last()?.position == current.position
    expect not found.moves.is_empty()
    for move in found.moves {
      (right, wrong) = right_and_wrong(puzzle, current)
      current.play(move)
      expect right_and_wrong(puzzle, current)
        == if wrong > 0 { (right, wrong - 1) } else { (right + 1, 0) }
    }
  }
}

test "hints lead to the answer from a fresh board, and from a scribbled one" {
  set_time_limit(120s)
  number = each(1..=3)
  puzzle = generate.puzzle(each(Shore.all), number)
  var rng = random.new(number)
  for scribbles in [0, 3, 30] {
    var current = half_played(edit rng, puzzle, 0, scribbles)
    follow_hints(puzzle, edit current)
    expect current.position.flock == puzzle.answer and hint(puzzle, current) is none
  }
}

type Turns = Int where 0 <= it <= 30

test "hints lead to the answer from any board" (
  shore: Shore,
  number: Number,
  seed: u32,
  lucky: Turns,
  scribbles: Turns,
) {
  set_time_limit(120s)
  puzzle = generate.puzzle(shore, number)
  var rng = random.new(seed)
  var current = half_played(edit rng, puzzle, lucky, scribbles)
  follow_hints(puzzle, edit current)
  expect current.position.flock == puzzle.answer
}

expect script([]) == [
  "Suppose that Ada and Ben are a couple.",
  "Ben would rather have Cleo’s Wing Fan than Ada’s Sky Call.",
  "Cleo is left with Eli’s Strut, but would rather have Ben’s Wing Fan.",
  "So Ben and Cleo elope, and leave Ada and Eli behind.",
  "Ada and Ben can’t be a couple.",
  "Rule out Ada and Ben",
]

expect script([:link(Pair(0, 1), :ruled_out)])
  == ["Ada has nobody left but Dot.", "Pair Ada and Dot"]

test "a wrong couple is followed to the trouble that it would cause" {
  expect script([:link(Pair(2, 4), :couple)])[3..] == [
    "So Ben and Cleo elope, and leave Ada and Eli behind.",
    "Cleo and Eli don’t belong together.",
    "Part Cleo and Eli",
  ]
  expect script([:link(Pair(6, 7), :couple)])[1..4] == [
    "Then Finn has nobody left but Dot.",
    "Dot glances at Ben, and so must rank Ben’s Wing Fan above Finn’s Strut.",
    "But Dot’s ranking has no room for that.",
  ]
  expect script([:link(Pair(1, 4), :couple)])[1] == "Then Cleo has nobody left at all."
  expect script([:link(Pair(3, 4), :couple)])[1].starts_with("But a glance passes between them")
}

const eli_and_juno: List<Text> = [
  "Suppose that Eli and Juno are a couple.",
  "Then Ada has nobody left but Finn.",
  "Juno would rather have Finn’s Strut than Eli’s Bow.",
  "Finn would rather have Juno’s Strut than Ada’s Sky Call.",
  "So Finn and Juno elope, and leave Ada and Eli behind.",
  "Eli and Juno don’t belong together.",
  "Part Eli and Juno",
]

test "a couple's scene needs nothing before it once the player has made the deduction" {
  expect script([:link(Pair(0, 1), :ruled_out), :link(Pair(4, 9), :couple)], shore: :headland)
    == eli_and_juno
}

test "a couple whose trouble only shows after another deduction is told that first" {
  expect script([:link(Pair(4, 9), :couple)], shore: :headland)
    == ["Ada and Ben can’t be a couple, since Ada and Eli would elope."] + eli_and_juno
}

test "a story leaves out the forced couples that have no part in its trouble" {
  // Gus and Kai would also leave Cleo with only Ben.
  expect script([:link(Pair(6, 10), :couple)], shore: :dunes) == [
    "Juno and Nia can’t be a couple, since Kai and Nia would elope.",
    "Suppose that Gus and Kai are a couple.",
    "Then Nia has nobody left but Milo.",
    "Then Juno has nobody left but Finn.",
    "Juno glances at Ivy, and so must rank Ivy’s Sky Call above Finn’s Sky Call.",
    "But those are the same dance.",
    "Gus and Kai don’t belong together.",
    "Part Gus and Kai",
  ]
}

test "an elopement between two right couples is blamed on the guess" {
  expect script([:link(Pair(5, 6), :couple), :link(Pair(4, 7), :couple), :guess(6, 0, :bow)]) == [
    "Gus would rather have Hana’s Bow than Finn’s Strut.",
    "Hana would rather have Gus’s Bow than Eli’s Strut.",
    "So Gus and Hana elope, and leave Eli and Finn behind.",
    "You’ve guessed Gus’s 1st place wrong.",
    "Erase that guess",
  ]
}

// Dot's favorite is Eli's Strut, which the puzzle gives. Eli only wants Dot by a wrong guess.
const eli_wants_dot: List<Move> = [:link(Pair(0, 3), :couple), :guess(4, 0, :sky_call)]

test "an elopement isn't blamed on a wrong guess that has no part in it" {
  expect script(eli_wants_dot + [:link(Pair(4, 7), :couple), :guess(3, 1, :sky_call)])[2..] == [
    "So Dot and Eli elope, and leave Ada and Hana behind.",
    "You’ve guessed Eli’s 1st place wrong.",
    "Erase that guess",
  ]
}

test "an elopement that rests on a wrong guess isn't held against a couple" {
  expect script(eli_wants_dot + [:link(Pair(2, 4), :couple)])[2..] == [
    "So Dot and Eli elope, and leave Ada and Cleo behind.",
    "You’ve guessed Eli’s 1st place wrong.",
    "Erase that guess",
  ]
}

test "a wrong cross is followed to the trouble that it would cause" {
  expect script([:link(Pair(5, 6), :ruled_out)]) == [
    "Suppose that Finn and Gus stay apart.",
    "Then Finn has nobody left but Dot.",
    "Dot glances at Ben, and so must rank Ben’s Wing Fan above Finn’s Strut.",
    "But Dot’s ranking has no room for that.",
    "Finn and Gus were ruled out too soon.",
    "Give Finn and Gus a chance",
  ]
  expect script([:link(Pair(0, 3), :ruled_out)]).has("Ada and Dot were ruled out too soon.")
}

const couples: List<Move> =
  [Pair(0, 3), Pair(1, 2), Pair(4, 7), Pair(5, 6)].map(pair => Move.link(pair, :couple))

test "a wrong guess is shown to fail however the other blanks go" {
  expect script(couples + [:guess(1, 0, :sky_call)], number: 8) == [
    "Suppose that Ben ranks the Sky Call 1st.",
    "That leaves the Bow and the Wing Fan for the other blanks.",
    "First try the Bow 2nd and the Wing Fan 4th.",
    "Ben would rather have Dot’s Strut than Cleo’s Wing Fan.",
    "Dot would rather have Ben’s Strut than Ada’s Wing Fan.",
    "So Ben and Dot elope, and leave Ada and Cleo behind.",
    "Now try the Wing Fan 2nd and the Bow 4th.",
    "Ben glances at Eli, and so must rank Eli’s Bow above Cleo’s Wing Fan.",
    "But Ben’s ranking has no room for that.",
    "You’ve guessed Ben’s 1st place wrong.",
    "Erase that guess",
  ]
}

test "a wrong guess's story doesn't find the bird a partner if the trouble comes with any" {
  expect script([:guess(3, 1, :sky_call)])[..4] == [
    "Suppose that Dot ranks the Sky Call 2nd.",
    "That puts the Wing Fan 4th.",
    "Dot glances at Ben, and so must rank Ben’s Wing Fan above a partner’s dance.",
    "But Dot is left with Ada’s Sky Call or Finn’s Strut or Gus’s Bow, so that glance can’t fit.",
  ]
  expect script([:guess(6, 0, :bow)])[3..9] == [
    "Eli and Hana must be a couple, since Eli has nobody else left.",
    "Suppose that Gus ranks the Bow 1st.",
    "That puts the Wing Fan 4th.",
    "Gus is left with Dot’s Sky Call or Finn’s Strut, but would rather have Hana’s Bow.",
    "Hana would rather have Gus’s Bow than Eli’s Strut.",
    "So Gus and Hana elope, and leave Dot and Eli behind.",
  ]
}

test "blanks are explained by glances and by suitors" {
  with_dot = couples + [:guess(3, 1, :wing_fan), :guess(3, 3, :sky_call)]
  expect script(with_dot)[0]
    == "Eli doesn’t return Dot’s glance, and so must rank Hana’s Bow above Dot’s Sky Call."
  expect script(with_dot + [:guess(4, 0, :bow), :guess(4, 2, :sky_call)]) == [
    "Hana would leave Eli for Gus. They’d elope, unless Gus ranks Finn’s Strut above Hana’s Bow.",
    "Gus has to rank the Wing Fan 1st and the Bow 4th.",
    "Write that down",
  ]
}
