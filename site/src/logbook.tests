import ./colony { Pair }

test "leafing through colonies keeps only those with marks, and each shore's latest" {
  var book = Logbook {}
  expect book.write([], Visit { level: :dunes, number: 1, marks: [:link(Pair(0, 1), :couple)] })
  for number in 1..=5 { book.open(:dunes, number) }
  book.open(:lagoon, 1)
  expect book.visits.map(it => (it.level, it.number, it.marks.size))
    == [(:dunes, 1, 1), (:dunes, 5, 0), (:lagoon, 1, 0)]
  expect book.latest_number(:dunes) == 5 and book.latest_number(:headland) == 1
}
