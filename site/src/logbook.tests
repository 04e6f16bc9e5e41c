import ./colony { Pair }

test "a colony that's won is remembered without its marks" {
  var book = Logbook {}
  marks: List<Move> = [:link(Pair(0, 1), :couple)]
  expect book.write([], Visit { shore: :dunes, number: 1, marks, is_won: true })
  expect book.write(marks, Visit { shore: :dunes, number: 1 })
  book.open(:dunes, 2)
  expect book.visits == [
    Visit { shore: :dunes, number: 1, star: :earned, is_won: true },
    Visit { shore: :dunes, number: 2, star: :to_be_had },
  ]
  expect book.win_count(:dunes) == 1 and book.win_count(:sandbar) == 0
}

test "leafing through colonies keeps only those with marks, and each shore's latest" {
  var book = Logbook {}
  expect book.write([], Visit { shore: :dunes, number: 1, marks: [:link(Pair(0, 1), :couple)] })
  for number in 1..=5 { book.open(:dunes, number) }
  book.open(:lagoon, 1)
  expect book.visits.map(it => (it.shore, it.number, it.marks.size))
    == [(:dunes, 1, 1), (:dunes, 5, 0), (:lagoon, 1, 0)]
  expect book.latest_number(:dunes) == 5 and book.latest_number(:headland) == 1
}

test "help on an empty board is remembered, and only a win before help earns a star" {
  var book = Logbook {}
  book.note_help(:dunes, 1)
  book.open(:dunes, 2)
  for number in [2, 1, 2] {
    expect book.write([], Visit { shore: :dunes, number, star: :to_be_had, is_won: true })
    book.note_help(:dunes, number)
  }

  expect book.star(:dunes, 1) == :gone and book.star(:dunes, 2) == :earned
  expect book.star(:dunes, 3) == :to_be_had and book.star(:lagoon, 1) == :to_be_had
  expect book.win_count(:dunes) == 2 and book.star_count(:dunes) == 1
}

const a_couple: List<Move> = [:link(Pair(0, 1), :couple)]
const a_cross: List<Move> = [:link(Pair(1, 2), :ruled_out)]

test "a load takes the file's marks and open colony, and keeps each win, star and help" {
  own = Logbook {
    visits: [
      Visit { shore: :dunes, number: 1, star: :earned, marks: a_couple, is_won: true },
      Visit { shore: :dunes, number: 2, star: :to_be_had, marks: a_couple },
      Visit { shore: :dunes, number: 3, star: :gone, marks: a_couple, is_won: true },
      Visit { shore: :lagoon, number: 1, star: :gone, marks: a_couple },
    ],
  }

  file = Logbook {
    visits: [
      Visit { shore: :sandbar, number: 3, star: :earned, marks: a_cross, is_won: true },
      Visit { shore: :dunes, number: 3, star: :to_be_had, marks: a_cross },
    ],
  }

  expect Logbook {}.joined_with(file) == file
  expect own.joined_with(file).visits == [
    Visit { shore: :dunes, number: 1, star: :earned, is_won: true },
    Visit { shore: :lagoon, number: 1, star: :gone },
    Visit { shore: :sandbar, number: 3, star: :earned, marks: a_cross, is_won: true },
    Visit { shore: :dunes, number: 3, star: :gone, marks: a_cross, is_won: true },
  ]
}

test "after a load, a star that's earned on either side is earned, and otherwise any help counts" {
  (one, other, fate) = each(
    (Star.to_be_had, Star.to_be_had, Star.to_be_had),
    (:to_be_had, :gone, :gone),
    (:to_be_had, :earned, :earned),
    (:gone, :gone, :gone),
    (:gone, :earned, :earned),
    (:earned, :earned, :earned),
  )

  books = [one, other].map(star => Logbook { visits: [Visit { shore: :dunes, number: 1, star }] })
  own = each(0, 1)
  expect books[own].joined_with(books[1 - own]).visits.map(it => it.star) == [fate]
}

test "a file that was saved before any play opens Sandbar 1" {
  won = Visit { shore: :dunes, number: 5, star: :earned, is_won: true }
  expect Logbook { visits: [won] }.joined_with(Logbook {}).visits
    == [won, Visit { shore: :sandbar, number: 1, star: :to_be_had }]
}
