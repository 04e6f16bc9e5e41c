// Reads the logbook back from the browser's storage, a colony at a time if it's damaged.
import json
import ./game { Move }
import ./hex
import ./logbook { Logbook, Number, Star, Visit, lists_each_once }
import ./shore { Shore }

// The result is an optional only because a slot asks for one.
pub fn read_logbook(text: Str) -> Logbook? {
  claim result is some(found) and lists_each_once(found.visits)

  // A lenient reader would skip a field whose name is damaged, and lose it without a word.
  var book = json.decode_strict<Logbook>(text) catch _ {
    visits = visits_in_json(text) catch _ { visits_in_text(text) }
    Logbook { visits, unread: text }
  }

  for edit visit in book.visits {
    (cells, size) = (hex.cells_of(visit.shore.map), visit.marks.size)
    visit.marks.retain(mark => mark.has_a_place(cells))
    if visit.marks.size < size { book.unread = text }
  }

  if book.unread is none and not logbook.repeats_a_colony(book.visits) { return book }
  Logbook { visits: merged(book.visits), unread: text }
}

// A colony whose star can't be read counts as helped. The exception is one that had no marks and no
// win, in a save from before there were stars.
fn salvaged_star(name: Str?, was_never_played: Bool) -> Star {
  Star.from_name(name else "") else if was_never_played { :to_be_had } else { :gone }
}

fn visits_in_json(text: Str) -> List<Visit> {
  doc = json.parse(text)
  doc.at("visits").items().filter_map(node => some(Visit {
    shore: try Shore.from_name(try node.at("level").as_text()),
    number: try Number.of(try node.at("number").as_int()),
    star: salvaged_star(node.at("star").as_text(), is_old_and_unplayed(node)),
    marks: node.at("marks").decode<List<Move>>() catch _ { [] },
    is_won: node.at("is_settled").as_bool() == true,
  }))
}

fn is_old_and_unplayed(node: json.Node) -> Bool {
  not node.at("stet_version").has_value()
    and node.at("marks").as_list()?.count() == 0
    and node.at("is_settled").as_bool() == false
}

// A colony's heading, and all the text from there to the next heading that can be read.
data Entry { shore: Shore, number: Number, body: Text }

// A lost quote or bracket leaves no JSON to parse, so this goes by the names of the fields, in the
// order that they're saved.
fn visits_in_text(text: Str) -> List<Visit> {
  var entries = List<Entry>()
  for piece in text.words().list().join("").split_text(`"level":"`) {
    if entry_in(piece) is some(entry) {
      entries.push(entry)
    } else if not entries.is_empty() {
      entries[entries.size - 1].body.add(piece)
    }
  }

  entries.map(visit_in)
}

fn entry_in(piece: Str) -> Entry? {
  (shore, rest) = piece.cut_text(`","number":`)
  (number, body) = (try rest).cut(',')
  Entry {
    shore: try Shore.from_name(shore),
    number: try Number.of(try number.to_int()),
    body: try body,
  }
}

// The win comes right after marks that are whole. Damaged ones may hold anything, so after those
// it's looked for from the far end.
fn visit_in(entry: Entry) -> Visit {
  (before, after) = entry.body.cut_text(`,"is_settled":`)
  marks = json.try_decode<List<Move>>(before.cut_text(`"marks":`).1 else before)
  verdict = if marks is none { entry.body.cut_last_text(`"is_settled":`).1 } else { after }
  is_won = verdict is some(word) and word.starts_with("true")
  star =
    salvaged_star(star_name_in(entry.body), entry.body.starts_with(`"marks":[],"is_settled":false`))

  Visit { shore: entry.shore, number: entry.number, star, marks: marks else [], is_won }
}

fn star_name_in(body: Str) -> Str? {
  (name, rest) = (try body.strip_prefix(`"star":"`)).cut('"')
  if rest is none { none } else { name }
}

// Damage can spell another colony's heading, which mustn't then lose its own marks, win or star.
// A star vouches for a win that can't be read. This goes backward, so that the last entry's colony
// is still the open one.
fn merged(visits: [Visit]) -> List<Visit> {
  claim lists_each_once(result)

  var colonies = Map<(Shore, Number), Visit>()
  for visit in reverse visits {
    invariant every colony, it in colonies { colony == (it.shore, it.number) }

    edit kept = colonies.get_or_insert(visit.colony(), visit)
    if visit.marks.size >= kept.marks.size { kept.marks = visit.marks }
    kept.credit(visit)
    if kept.star == :earned { kept.is_won = true }
  }

  colonies.values().reversed()
}
