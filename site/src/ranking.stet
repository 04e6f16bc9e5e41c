// What's known of one bird's taste, and what follows from that.
import ./dance { Dance }

part proofs/ranking

pub const place_count = 4

// Place 0 holds the favorite dance.
pub type Place = Int where 0 <= it < place_count

// A place that isn't known yet holds none.
pub type Ranking { pub readonly places: [Dance?; 4] }
  // There are no ties: a place holds one dance, and a dance has one place.
  claim every later in 0..place_count {
    every earlier in 0..later { @places[later] is none or @places[earlier] != @places[later] }
  }

pub fn Ranking.blank() -> Ranking { Ranking { places: [none, none, none, none] } }

// A dance that's listed twice keeps its later place.
pub fn Ranking.new(places: [Dance?]) -> Ranking {
  var ranking = Ranking.blank()
  for place, dance in places { ranking.set(place, dance) }
  ranking
}

// Fills or empties a place. A dance that was in another place leaves that one empty.
pub fn Ranking.set(edit self, place: Place, dance: Dance?) {
  claim @places[place] == dance
  claim every other in 0..place_count {
    other == place
      or @places[other] == (if old @places[other] == dance { none } else { old @places[other] })
  }

  for other in 0..place_count {
    if @places[other] == dance { @places[other] = none }
  }

  @places[place] = dance
}

pub fn Ranking.is_complete(self) -> Bool {
  claim result == (every place in 0..place_count { @places[place] is not none })

  not @places.has(none)
}

// Whether this has every dance that `known` has, in the same place.
pub fn Ranking.agrees_with(self, known: Ranking) -> Bool {
  claim result == (every place in 0..place_count {
    known.places[place] is none or known.places[place] == @places[place]
  })

  for place in 0..place_count {
    if known.places[place] is not none and known.places[place] != @places[place] { return false }
  }

  true
}

// The places that this has filled and `known` hasn't, in order, each with its dance.
pub fn Ranking.added_since(self, known: Ranking) -> List<(Place, Dance)> {
  var added = List<(Place, Dance)>()
  for place, dance in @places {
    if dance is some(found) and known.places[place] is none { added.push((place, found)) }
  }

  added
}

// Whether both dances are written down, with `liked` strictly ahead.
pub spec fn is_ahead(ranking: Ranking, liked: Dance, other: Dance) -> Bool {
  any later in 0..place_count {
    any earlier in 0..later {
      ranking.places[earlier] == liked and ranking.places[later] == other
    }
  }
}

// Whether `liked` is strictly ahead of `other`, however the empty places are filled. A known
// favorite beats a dance that's still hidden, for instance.
pub fn Ranking.shows_preference(self, liked: Dance, other: Dance) -> Bool {
  claim if @is_complete() { result == is_ahead(self, liked, other) }

  worst = @places.find(some(liked)) else @places.find_last_where(it => it is none) else return false
  best = @places.find(some(other)) else @places.find(none) else return false
  worst < best
}

// No way of filling in a ranking takes back a preference that it showed.
pub proof fn preference_lasts(known: Ranking, full: Ranking, liked: Dance, other: Dance) {
  require full.is_complete() and full.agrees_with(known)
  claim if known.shows_preference(liked, other) { is_ahead(full, liked, other) }
}

// Whether `liked` is strictly ahead in every way of filling in the ranking.
pub spec fn is_always_ahead(known: Ranking, liked: Dance, other: Dance) -> Bool {
  every full: Ranking {
    if full.is_complete() and full.agrees_with(known) { is_ahead(full, liked, other) }
  }
}

// A ranking shows a preference as soon as its blanks can't take that away.
pub proof fn preference_shows(known: Ranking, liked: Dance, other: Dance) {
  claim known.shows_preference(liked, other) == is_always_ahead(known, liked, other)

  full = worst_case(known, liked, other)
  prove full.is_complete() and full.agrees_with(known)
  prove if is_ahead(full, liked, other) { known.shows_preference(liked, other) }
}

// A complete ranking puts any two different dances in exactly one order.
pub proof fn has_no_ties(full: Ranking, first: Dance, second: Dance) {
  require full.is_complete()
  claim not (is_ahead(full, first, second) and is_ahead(full, second, first))
  claim first == second or is_ahead(full, first, second) or is_ahead(full, second, first)
}

// The dances that have no place yet.
pub fn Ranking.missing(self) -> List<Dance> {
  Dance.all.filter(dance => not @places.has(some(dance)))
}

// Every way to fill the empty places.
pub fn Ranking.completions(self) -> List<Ranking> {
  claim every full: Ranking {
    result.has(full) == (full.is_complete() and full.agrees_with(self))
  }

  place = @places.find(none) else return [self]
  @missing().flat_map(dance => {
    var filled = copy self
    filled.set(place, dance)
    filled.completions()
  })
}
