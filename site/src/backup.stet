// The file that a player saves their progress to, and loads it back from.
import json { Json }
import ./hex
import ./logbook { Logbook, Visit, lists_each_once }

pub const file_name = "albatross-reunion.json"

// The field has the game's name and no default, so that other JSON, such as {}, can't pass for a
// file with no progress in it.
data Backup { visits: List<Visit> }

Backup is Json {
  visits as "albatross_reunion"
  is_saved = true
}

pub fn write(book: Logbook) -> Text { json.encode(Backup { visits: book.visits }) }

// Nothing is salvaged from a damaged file, since it would replace a game that may be whole.
pub fn read(text: Str) -> Logbook? {
  claim if result is some(book) {
    json.means_strictly(json.unmarked(text), Backup { visits: book.visits })
  }

  claim if result is some(book) { lists_each_once(book.visits) }

  file = json.decode_strict<Backup>(text) catch _ { return none }
  if logbook.repeats_a_colony(file.visits) { return none }
  if file.visits.all(fits_its_shore) { Logbook { visits: file.visits } } else { none }
}

fn fits_its_shore(visit: Visit) -> Bool {
  cells = hex.cells_of(visit.shore.map)
  visit.marks.all(mark => mark.has_a_place(cells))
}

// A file gives back every colony just as it was saved, and in the same order.
pub proof fn reads_back(book: Logbook) {
  require lists_each_once(book.visits)
  require every visit in book.visits { fits_its_shore(visit) }
  claim read(write(book))?.visits == book.visits
}
