import ./colony { Pair }
import ./game { Move }
import ./logbook { Visit }
import ./playing { winning_marks }

const visits: List<Visit> = [
  Visit { level: :sandbar, number: 1, marks: winning_marks, is_won: true },
  Visit { level: :dunes, number: 12, marks: [:link(Pair(0, 1), :ruled_out), :guess(2, 0, :bow)] },
  Visit { level: :dunes, number: 1, is_won: true },
  Visit { level: :headland, number: 999, marks: [:link(Pair(20, 21), :couple)], is_won: true },
  Visit { level: :sandbar, number: 2, marks: [:link(Pair(0, 1), :couple)] },
]

type Victim = Int where 0 <= it < 5

// The save, with this text in place of one colony's marks.
fn save_with(victim: Victim, marks: Str) -> Text {
  var book = Logbook { visits }
  book.visits[victim].marks = [:guess(777, 0, :bow)]
  json.encode(book).replace(json.encode(book.visits[victim].marks), marks)
}

// All is as it was saved, in the same order, except perhaps for that colony's marks.
fn expect_the_rest(victim: Victim, marks: Str) {
  var found = (read_logbook(save_with(victim, marks)) else Logbook {}).visits
  expect found.size == visits.size
  found[victim].marks = visits[victim].marks
  expect found == visits
}

test "a slip or a cut at any place in a colony's marks costs nothing else" {
  victim = each(0..5)
  marks = json.encode(visits[victim].marks)
  for at in 0..marks.size {
    for slip in ["", "x", "7", "\"", "\\", ",", ":", "[", "]", "\{", "}", " ", "é", "]}]}"] {
      for rest in [marks[at..], marks[at + 1..], ""] {
        expect_the_rest(victim, marks[..at] + slip + rest)
      }
    }
  }
}

type Offset = Int where 0 <= it <= 400

test "nor does any stretch of them that turns to noise" (
  victim: Victim,
  from: Offset,
  size: Offset,
  noise: List<u8>,
) {
  marks = json.encode(visits[victim].marks)
  start = from % marks.size
  end = min(start + size, marks.size)
  expect_the_rest(victim, marks[..start] + noise.utf8_lossy() + marks[end..])
}

test "nor does other JSON in their place, even if it looks like the rest of the save" {
  value = each(
    "null",
    "7",
    `"couple"`,
    `{"is_settled":true}`,
    `{"is_settled":false}`,
    json.encode(visits),
  )
  expect_the_rest(each(0..5), each(value, "[{value}]"))
}
