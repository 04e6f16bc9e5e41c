// The examples are from the first colony on the Sandbar, which playing.tests draws.
import random
import ./dance { Dance }
import ./game { Link }
import ./shore { Shore }

fn script(moves: [Move]) -> List<Text> {
  puzzle = generate.puzzle(:sandbar, 1)
  found = hint(puzzle, Game(puzzle.start, moves)) else return []
  found.beats.map(beat => beat.line) + [found.advice]
}

// Takes each hint's advice until there's no more.
fn follow_hints(puzzle: Puzzle, edit current: Game) {
  for _ in 0..200 {
    found = hint(puzzle, current) else return
    expect found.beats.last()?.position == current.position
    for move in found.moves { current.play(move) }
  }
}

test "hints lead to the answer from a fresh board, and from a scribbled one" {
  set_time_limit(120s)
  number = each(1..=3)
  puzzle = generate.puzzle(each(Shore.all), number)
  var rng = random.new(number)
  for scribbles in [0, 3, 30] {
    var current = Game(puzzle.start)
    for _ in 0..scribbles {
      pair = rng.choice(puzzle.answer.neighbor_pairs()) else panic("birds have neighbors")
      current.play(:link(pair, Link.all[rng.below(3)]))
      current.play(:guess(pair.low, rng.below(4), rng.choice(Dance.all)))
    }

    follow_hints(puzzle, edit current)
    expect current.position.flock == puzzle.answer and hint(puzzle, current) is none
  }
}

expect script([]) == [
  "Suppose that Ada and Ben are a couple.",
  "Ben would rather have Cleo’s Wing Fan than Ada’s Sky Call.",
  "Cleo is left with Eli’s Strut, but would rather have Ben’s Wing Fan.",
  "So Ben and Cleo elope, and leave Ada and Eli behind.",
  "Ada and Ben can’t be a couple.",
  "Rule out Ada and Ben",
]

expect script([:link(Pair(0, 1), :ruled_out)])
  == ["Ada has nobody left but Dot.", "Pair Ada and Dot"]

test "a wrong couple is followed to the trouble that it would cause" {
  expect script([:link(Pair(2, 4), :couple)])[3..] == [
    "So Ben and Cleo elope, and leave Ada and Eli behind.",
    "Cleo and Eli don’t belong together.",
    "Part Cleo and Eli",
  ]
  expect script([:link(Pair(6, 7), :couple)])[1..4] == [
    "Then Finn has nobody left but Dot.",
    "Dot glances at Ben, and so must rank Ben’s Wing Fan above Finn’s Strut.",
    "But Dot’s ranking has no room for that.",
  ]
  expect script([:link(Pair(1, 4), :couple)])[1] == "Then Cleo has nobody left at all."
  expect script([:link(Pair(3, 4), :couple)])[1].starts_with("But a glance passes between them")
}

test "an elopement between two right couples is blamed on the guess" {
  expect script([:link(Pair(5, 6), :couple), :link(Pair(4, 7), :couple), :guess(6, 0, :bow)]) == [
    "Gus would rather have Hana’s Bow than Finn’s Strut.",
    "Hana would rather have Gus’s Bow than Eli’s Strut.",
    "So Gus and Hana elope, and leave Eli and Finn behind.",
    "You’ve guessed Gus’s 1st place wrong.",
    "Erase that guess",
  ]
}

expect script([:link(Pair(0, 3), :ruled_out)])[0] == "Ada and Dot were ruled out too soon."

test "blanks are explained by glances and by suitors" {
  couples = [Pair(0, 3), Pair(1, 2), Pair(4, 7), Pair(5, 6)].map(pair => Move.link(pair, :couple))
  with_dot = couples + [:guess(3, 1, :wing_fan), :guess(3, 3, :sky_call)]
  expect script(with_dot)[0]
    == "Eli doesn’t return Dot’s glance, and so must rank Hana’s Bow above Dot’s Sky Call."
  expect script(with_dot + [:guess(4, 0, :bow), :guess(4, 2, :sky_call)]) == [
    "Hana would leave Eli for Gus. They’d elope, unless Gus ranks Finn’s Strut above Hana’s Bow.",
    "Gus has to rank the Wing Fan 1st and the Bow 4th.",
    "Write that down",
  ]
}
