// What a nudge says of a board. nudges_on_the_page.tests has how it's shown and closed.
// The examples are from the first colony on the Sandbar, which playing.tests draws.
import random
import ./colony { Pair }
import ./logbook { Number }
import ./marking
import ./playing { winning_marks }
import ./shore { Shore }

fn lines(puzzle: Puzzle, current: Game) -> List<Text> {
  [true, false].filter_map(is_first => nudge(puzzle, current, is_first)).map(it => it.line())
}

fn said(marks: [Move]) -> List<Text> {
  puzzle = generate.puzzle(:sandbar, 1)
  lines(puzzle, Game(puzzle.start, marks))
}

expect said([]) == ["No mark is wrong.", "Look at Ada: a neighbor can be ruled out."]
expect said(winning_marks[..4])[1] == "Look at Dot: a blank in its ranking can be filled in."
expect said(winning_marks) == []

expect said([:link(Pair(5, 6), :ruled_out), :guess(3, 1, :wing_fan)])
  == ["1 mark is wrong.", "Look at Finn: there’s a mistake to fix there."]

expect said([:guess(6, 0, :bow), :guess(6, 3, :wing_fan)])
  == ["2 marks are wrong.", "Look at Gus: there’s a mistake to fix there."]

test "of a couple, it names the one with nobody else left, or the first if that's both" {
  expect said([:link(Pair(6, 7), :ruled_out)])[1] == "Look at Hana: its partner can be found."
  expect said(winning_marks[..3])[1] == "Look at Finn: its partner can be found."
}

// Works out the second nudge from the hint's words, and not from its moves.
fn foretold(found: hints.Hint, names: [Text]) -> Text {
  verdict = found.beats[found.beats.size - 1].line
  named = verdict.words().list().filter_map(word => names.first_where(it => word.starts_with(it)))
  first = named.sorted()[0]
  match found.advice.cut(' ').0 {
    "Part" | "Give" | "Erase" => "Look at {first}: there’s a mistake to fix there."
    "Pair" => "Look at {verdict.cut_text(" has nobody left").0}: its partner can be found."
    "Rule" => "Look at {first}: a neighbor can be ruled out."
    else => "Look at {first}: a blank in its ranking can be filled in."
  }
}

type Turns = Int where 0 <= it <= 30

test "from any board to its answer, the nudges count the wrong marks and foretell the hint" (
  shore: Shore,
  number: Number,
  seed: u32,
  lucky: Turns,
  scribbles: Turns,
) {
  set_time_limit(120s)
  puzzle = generate.puzzle(shore, number)
  var rng = random.new(seed)
  var current = marking.half_played(edit rng, puzzle, lucky, scribbles)
  while hints.hint(puzzle, current) is some(found) {
    expect nudge(puzzle, current, true) == some(:count(marking.right_and_wrong(puzzle, current).1))
    expect lines(puzzle, current)[1] == foretold(found, puzzle.answer.ids().map(name))
    for move in found.moves { current.play(move) }
  }

  expect lines(puzzle, current) == []
}
