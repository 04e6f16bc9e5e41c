import ./colony { Pair }
import ./logbook { Visit }
import ./playing { winning_marks }

const visits: List<Visit> = [
  Visit { shore: :sandbar, number: 1, star: :earned, marks: winning_marks, is_won: true },
  Visit {
    shore: :dunes,
    number: 12,
    star: :to_be_had,
    marks: [:link(Pair(0, 1), :ruled_out), :guess(2, 0, :bow)],
  },
  Visit { shore: :dunes, number: 1, star: :earned, is_won: true },
  Visit {
    shore: :headland,
    number: 999,
    star: :gone,
    marks: [:link(Pair(20, 21), :couple)],
    is_won: true,
  },
  Visit { shore: :sandbar, number: 2, star: :gone, marks: [:link(Pair(0, 1), :couple)] },
]

type Victim = Int where 0 <= it < 5

// The save, with this text in place of one colony's marks.
fn save_with(victim: Victim, marks: Str) -> Text {
  var book = Logbook { visits }
  book.visits[victim].marks = [:guess(777, 0, :bow)]
  json.encode(book).replace(json.encode(book.visits[victim].marks), marks)
}

// All is as it was saved, in the same order, except perhaps for that colony's marks.
fn expect_the_rest(victim: Victim, marks: Str) {
  var found = (read_logbook(save_with(victim, marks)) else Logbook {}).visits
  expect found.size == visits.size
  found[victim].marks = visits[victim].marks
  expect found == visits
}

test "a slip or a cut at any place in a colony's marks costs nothing else" {
  victim = each(0..5)
  marks = json.encode(visits[victim].marks)
  for at in 0..marks.size {
    for slip in ["", "x", "7", "\"", "\\", ",", ":", "[", "]", "\{", "}", " ", "é", "]}]}"] {
      for rest in [marks[at..], marks[at + 1..], ""] {
        expect_the_rest(victim, marks[..at] + slip + rest)
      }
    }
  }
}

type Offset = Int where 0 <= it <= 400

test "nor does any stretch of them that turns to noise" (
  victim: Victim,
  from: Offset,
  size: Offset,
  noise: List<u8>,
) {
  marks = json.encode(visits[victim].marks)
  start = from % marks.size
  end = min(start + size, marks.size)
  expect_the_rest(victim, marks[..start] + noise.utf8_lossy() + marks[end..])
}

test "nor does noise that spells the name of a field" {
  noise = each(
    `"is_settled":`,
    `,"is_settled":true}`,
    `,"is_settled":false}`,
    `{"level":"`,
    `"star":"earned",`,
    `"star":"to_be_had",`,
    `"marks":`,
  )
  expect_the_rest(each(0..5), "[" + noise + "]")
}

test "nor does other JSON in their place, even if it looks like the rest of the save" {
  value = each(
    "null",
    "7",
    `"couple"`,
    `{"is_settled":true}`,
    `{"is_settled":false}`,
    json.encode(visits),
  )
  expect_the_rest(each(0..5), each(value, "[{value}]"))
}

// Nothing tells this from a save that was cut, so the damaged colony's win goes with the heading.
test "damage that spells another colony's whole heading takes nothing from that colony" {
  (victim, other) = (each(0..5), visits[each(0..5)])
  heading = `{"level":"` + other.shore.name + `","number":` + "{other.number}" + `,"marks":[`
  found = (read_logbook(save_with(victim, "[" + heading + "]")) else Logbook {}).visits
  expect found.size == visits.size
  for at, visit in visits {
    kept = found.first_where(it => it.shore == visit.shore and it.number == visit.number)
    expect at == victim
      or (kept?.marks == visit.marks and (kept?.is_won == true or not visit.is_won))
    expect kept?.star == :earned or visit.star != :earned
  }
}

test "a slip at any place in the save costs one colony at most, and earns no win" {
  set_time_limit(120s)
  (save, slip) = (json.encode(Logbook { visits }), each("", "x", "\""))
  for at in 0..save.size {
    text = save[..at] + slip + save[at + 1..]
    book = read_logbook(text) else Logbook {}

    // Without its 2, Dunes 12 is a second Dunes 1, and has more marks than the real one.
    if text == save.replace(`"number":12,`, `"number":1,`) {
      both = Visit { ..visits[2], marks: visits[1].marks }
      expect book == Logbook { visits: [visits[0], both, visits[3], visits[4]], unread: text }
      continue
    }

    expect visits.count(it => not book.visits.has(it)) <= 1
    expect book.visits.count(it => it.is_won) <= 3 and book.win_count(:sandbar) <= 1
    expect book.visits.count(it => it.star == :earned) <= 2 and book.star_count(:sandbar) <= 1
    expect book.visits.all(
      it => it.star != :to_be_had or it.marks == visits[1].marks or it.number == 12
    )

    // Colony 12 or 999 is still a colony without one of its digits, so that can't be noticed.
    is_shortened = slip == ""
      and [`"number":12,`, `"number":999,`].any(it => not text.contains(it))
      and save[at].is_digit()
    expect book.unread == if text == save or is_shortened { none } else { some(text) }
  }
}

// Whichever entry takes another's heading, the last one still says which colony is open.
test "a colony that's listed twice keeps the fuller entry's marks, and what either has earned" (
  stars: (Star, Star),
  wins: (Bool, Bool),
  sizes: (Victim, Victim),
  places: (Victim, Victim),
) {
  (early, late) = (min(places.0, places.1), max(places.0, places.1) + 1)
  first = Visit {
    shore: :sandbar,
    number: 7,
    star: stars.0,
    marks: winning_marks[..sizes.0],
    is_won: wins.0 or stars.0 == :earned,
  }

  second = Visit {
    ..first,
    star: stars.1,
    marks: winning_marks[5..5 + sizes.1],
    is_won: wins.1 or stars.1 == :earned,
  }

  var listed = copy visits
  listed.insert(early, first)
  listed.insert(late, second)
  text = json.encode(Logbook { visits: listed })
  listed[late] = Visit {
    ..Logbook { visits: [first] }.joined_with(Logbook { visits: [second] }).current(),
    marks: if sizes.1 > sizes.0 { second.marks } else { first.marks },
  }

  listed.remove(early)
  expect read_logbook(text) == Logbook { visits: listed, unread: text }
}

test "a save that's cut short keeps the colonies before the cut" {
  save = json.encode(Logbook { visits })
  cut = save.cut_text(`"high":21`).0
  expect read_logbook(cut)?.visits == visits[..3] + [Visit { shore: :headland, number: 999 }]
}

test "a save that has been spaced out is read in the same way" {
  spaced = save_with(4, "[squawk").replace(",", ",\n  ").replace(":", ": ")
  expect read_logbook(spaced)?.visits == visits[..4] + [Visit { shore: :sandbar, number: 2 }]
}

test "a mark that has no place on its shore counts as damage" {
  mark = each(Move.link(Pair(0, 91), :couple), :link(Pair(0, 2), :couple), :guess(-1, 0, :bow))
  text = save_with(4, json.encode(visits[4].marks + [mark]))
  expect read_logbook(text) == Logbook { visits, unread: text }
}

// Sandbar 1 has had help, and has nothing else to show for it. Dunes 1 is only being looked at.
const unplayed: List<Visit> = [
  Visit { shore: :sandbar, number: 1, star: :gone },
  Visit { shore: :dunes, number: 1, star: :to_be_had },
]

test "a colony whose record of help can't be read counts as helped" {
  record = each(`"star":"gone",`, `"star":"to_be_had",`)
  save = json.encode(Logbook { visits: unplayed })
  var damaged: List<Text> = ["", `"star":null,`, `"star":true,`]
  for at in 1..record.size - 2 {
    for slip in ["", "x", "\""] {
      if record[at..at + 1] != slip { damaged.push(record[..at] + slip + record[at + 1..]) }
    }
  }

  for text in damaged {
    stars = read_logbook(save.replace(record, text))?.visits.map(it => it.star)
    expect stars == [:gone, if record.contains("gone") { :to_be_had } else { :gone }]
  }
}

test "a star that can be read brings back a win that can't" {
  text = json.encode(Logbook { visits: visits[..1] }).cut_text(`"couple"`).0
  expect read_logbook(text)?.visits == [Visit { ..visits[0], marks: [] }]
}

test "in a save from before the stars, only a colony with no marks and no win can still earn one" {
  marks = each(
    `[{"guess":[3,1,"bow"]}]`,
    `[{"guess":[3,1,"bw"]}]`,
    `[{"guess":[99,1,"bow"]}]`,
    "[squawk",
    "null",
  )
  save = `{"visits":[{"level":"sandbar","number":1,"marks":[],"is_settled":true},`
    + `{"level":"sandbar","number":2,"marks":`
    + marks
    + `,"is_settled":false},`
    + `{"level":"dunes","number":1,"marks":[],"is_settled":false}]}`
  expect read_logbook(save)?.visits.map(it => it.star) == [:gone, :gone, :to_be_had]
}
