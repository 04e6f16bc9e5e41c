import ./colony { Pair }
import ./game { Move }
import ./generate
import ./shore { Shore }

const book = Logbook {
  visits: [
    Visit { shore: :headland, number: 999, star: :earned, is_won: true },
    Visit { shore: :sandbar, number: 1, star: :gone },
    Visit {
      shore: :dunes,
      number: 12,
      star: :to_be_had,
      marks: [:link(Pair(0, 1), :couple), :link(Pair(1, 2), :ruled_out), :guess(2, 0, :bow)],
    },
  ],
}

// Players keep their files, so every later version has to read these words.
const first_file = `{"albatross_reunion":[`
  + `{"stet_version":2,"level":"headland","number":999,"star":"earned","marks":[],"is_settled":true},`
  + `{"stet_version":2,"level":"sandbar","number":1,"star":"gone","marks":[],"is_settled":false},`
  + `{"stet_version":2,"level":"dunes","number":12,"star":"to_be_had","marks":[`
  + `{"link":[{"low":0,"high":1},"couple"]},{"link":[{"low":1,"high":2},"ruled_out"]},`
  + `{"guess":[2,0,"bow"]}],"is_settled":false}]}`

expect read(first_file) == book
expect read(write(book)) == book
expect read(write(Logbook {})) == Logbook {}
expect read(write(Logbook { ..book, unread: "[squawk" })) == book

test "a mark on any border or bird of any shore reads back" {
  shore = each(Shore.all)
  flock = generate.puzzle(shore, 1).start.flock
  marks = flock.neighbor_pairs().map(pair => Move.link(pair, :ruled_out))
    + flock.ids().map(bird => Move.guess(bird, 3, :bow))
  marked = Logbook { visits: [Visit { shore, number: 1, marks }] }
  expect read(write(marked)) == marked
}

test "a file that's cut short anywhere, or has a stray letter anywhere, is refused" {
  for at in 0..first_file.size {
    expect read(first_file[..at]) is none
    expect read(first_file[..at] + "x" + first_file[at..]) is none
  }
}

test "a file is refused if it lists any colony twice, even alike" {
  var visits = copy book.visits
  visits.insert(each(0..4), book.visits[each(0..3)])
  expect read(write(Logbook { visits })) is none
}

test "other text is refused, even if it's JSON" {
  expect read(each("hello", "null", "[]", `{}`, `{"visits":[]}`, first_file + first_file)) is none
}

test "a file is refused if it names a colony, a bird or a border that isn't there" {
  (right, wrong) = each(
    (`"number":999`, `"number":1000`),
    (`"guess":[2,0`, `"guess":[14,0`),
    (`"guess":[2,0`, `"guess":[2,4`),
    (`"low":1,"high":2`, `"low":0,"high":2`),
  )
  expect read(first_file.replace(right, wrong)) is none
}
