import ./colony { Pair }

test "a colony that's won is remembered without its marks" {
  var book = Logbook {}
  marks: List<Move> = [:link(Pair(0, 1), :couple)]
  expect book.write([], Visit { level: :dunes, number: 1, marks, is_won: true })
  expect book.write(marks, Visit { level: :dunes, number: 1 })
  book.open(:dunes, 2)
  expect book.visits
    == [Visit { level: :dunes, number: 1, is_won: true }, Visit { level: :dunes, number: 2 }]
  expect book.win_count(:dunes) == 1 and book.win_count(:sandbar) == 0
}

test "leafing through colonies keeps only those with marks, and each shore's latest" {
  var book = Logbook {}
  expect book.write([], Visit { level: :dunes, number: 1, marks: [:link(Pair(0, 1), :couple)] })
  for number in 1..=5 { book.open(:dunes, number) }
  book.open(:lagoon, 1)
  expect book.visits.map(it => (it.level, it.number, it.marks.size))
    == [(:dunes, 1, 1), (:dunes, 5, 0), (:lagoon, 1, 0)]
  expect book.latest_number(:dunes) == 5 and book.latest_number(:headland) == 1
}
