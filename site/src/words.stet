// Names, and the sentences that several parts of the page share.
import ./colony { Colony, Pair }
import ./ranking { Ranking }
import ./rules { Glance }

// The birds are named in alphabetical order along the rows, which makes a name easy to find.
const names =
  "Ada Ben Cleo Dot Eli Finn Gus Hana Ivy Juno Kai Lulu Milo Nia Otto Pip Quin Rua Sol Tui Uma Vic"

pub fn name(bird: Int) -> Text { names.split(' ').list()[bird] }

pub fn ordinal(place: Int) -> Str { ["1st", "2nd", "3rd", "4th"][place] }

pub fn both(pair: Pair) -> Text { "{name(pair.low)} and {name(pair.high)}" }

pub fn elopement(pair: Pair) -> Text { "{both(pair)} would elope." }

pub fn glance(clue: Glance) -> Text {
  "{name(clue.admirer)} would rather have {name(clue.admired)}, who is happier elsewhere."
}

pub fn broken_glance(clue: Glance) -> Text {
  "{name(clue.admirer)}’s glance at {name(clue.admired)} doesn’t fit."
}

// Says what goes in the places that `filled` has and `known` hasn't, with no full stop.
pub fn finding(bird: Int, known: Ranking, filled: Ranking) -> Text {
  "{name(bird)} has to rank {placings(known, filled)}"
}

// Those places by themselves, as in "the Bow 1st and the Strut 3rd".
pub fn placings(known: Ranking, filled: Ranking) -> Text {
  filled.added_since(known)
    .map(((place, dance)) => "the {dance.label} {ordinal(place)}")
    .join(" and ")
}

// All that a nest shows, for a screen reader.
pub fn description(flock: Colony, id: Int) -> Text {
  bird = flock.birds[id]
  taste = bird.ranking.places.map(dance => dance?.label else "unknown").join(", ")
  company = if flock.partners[id] is some(mate) { "Paired with {name(mate)}" } else { "Single" }
  "{name(id)}, {bird.dance.label}. Admires {taste}. {company}."
}
