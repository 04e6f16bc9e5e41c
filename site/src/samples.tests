// Small colonies that are written out by hand, for the tests of other files.
import ./colony { Bird, Colony }
import ./dance { Dance }
import ./hex
import ./ranking { Ranking }

table dance_of(letter: u8) -> Dance? {
  'C'  => :sky_call
  'B'  => :bow
  'W'  => :wing_fan
  'S'  => :strut
  else => none
}

// In "W??B", Wing Fan is the favorite, Bow is last, and Sky Call (C) and Strut (S) are hidden.
pub fn ranking_of(letters: Str) -> Ranking { Ranking(letters.bytes.map(dance_of)) }

// Each bird is written as its own dance and then its ranking, as in "C:W??B".
pub fn colony_of(map: Str, birds: Str) -> Colony {
  cells = hex.cells_of(map)
  words = birds.split(' ').list()
  Colony(List.filled_by(cells.size, id => Bird {
    cell: cells[id],
    dance: dance_of(words[id][0]) else panic("a bird's own dance is never hidden"),
    ranking: ranking_of(words[id][2..]),
  }))
}

// Bird 0 is on top, 1 and 2 are in the middle and 3 is below. Only 0 and 3 aren't neighbors.
pub fn diamond(birds: Str) -> Colony { colony_of(" o\no o\n o", birds) }

table letter_of(dance: Dance) -> Str {
  :sky_call => "C"
  :bow      => "B"
  :wing_fan => "W"
  :strut    => "S"
}

// Writes the birds as `colony_of` reads them.
pub fn spelled(flock: Colony) -> Text {
  var words = List<Text>()
  for bird in flock.birds {
    var word = "{letter_of(bird.dance)}:"
    for place in bird.ranking.places {
      word.add(if place is some(dance) { letter_of(dance) } else { "?" })
    }

    words.push(word)
  }

  words.join(" ")
}
