// What the neighbors reveal about the ranking of a bird that has a partner.
import ./board { Board, solves, wanting_lasts }
import ./colony { Colony, side_by_side }
import ./dance { Dance }
import ./ranking { Ranking, has_no_ties, is_ahead }

pub type Cause = glances_at | glanced_at_by | wanted_by

// Because of this neighbor, the bird has to rank `liked` ahead of `other`.
pub data Demand { cause: Cause, neighbor: Int, liked: Dance, other: Dance }

pub spec fn meets(full: Ranking, needs: [Demand]) -> Bool {
  every need in needs { is_ahead(full, need.liked, need.other) }
}

pub fn from_glances(position: Board, bird: Int) -> List<Demand> {
  require position.flock.has(bird)
  claim every answer: Colony {
    if solves(answer, position) { meets(answer.birds[bird].ranking, result) }
  }

  var found = List<Demand>()
  for glance in position.glances {
    if glance.admirer == bird {
      found.push(demand(position, bird, :glances_at, glance.admired))
    }

    if glance.admired == bird {
      found.push(demand(position, bird, :glanced_at_by, glance.admirer))
    }
  }

  found
}

// A bird can't want a neighbor who wants it, or the two would elope. A neighbor that dances as its
// partner does is no temptation, and so reveals nothing.
pub fn from_suitors(position: Board, bird: Int) -> List<Demand> {
  require position.flock.has(bird)
  claim every answer: Colony {
    if solves(answer, position) { meets(answer.birds[bird].ranking, result) }
  }

  var found = List<Demand>()
  for suitor in position.flock.neighbors(bird) {
    if not position.is_sure_to_want(suitor, bird) { continue }
    need = demand(position, bird, :wanted_by, suitor)
    if need.liked == need.other { continue }
    prove every answer: Colony {
      if solves(answer, position) { is_ahead(answer.birds[bird].ranking, need.liked, need.other) }
    } by {
      wanting_lasts(position, answer, suitor, bird)
      has_no_ties(answer.birds[bird].ranking, need.liked, need.other)
    }

    found.push(need)
  }

  found
}

fn demand(position: Board, bird: Int, cause: Cause, neighbor: Int) -> Demand {
  mate = position.flock.partners[bird] else panic("a demand compares a neighbor with a partner")
  (home, away) = (position.flock.birds[mate].dance, position.flock.birds[neighbor].dance)
  (liked, other) = if cause == :glances_at { (away, home) } else { (home, away) }
  Demand { cause, neighbor, liked, other }
}

// Fills each place that the demands leave no choice about. Returns none if they can't all be met.
pub fn deduce(known: Ranking, needs: [Demand]) -> Ranking? {
  claim every full: Ranking {
    if full.is_complete() and full.agrees_with(known) and meets(full, needs) {
      result is some(filled) and full.agrees_with(filled)
    }
  }

  if needs.is_empty() and known.missing().size != 1 { return known }
  fitting =
    known.completions().filter(full => needs.all(it => full.shows_preference(it.liked, it.other)))
  var shared = copy try fitting.first()
  for place in 0..ranking.place_count {
    if fitting.any(full => full.places[place] != shared.places[place]) { shared.set(place, none) }
  }

  shared
}

// Leaves out the demands that add nothing, so that an explanation stays short.
pub fn essential(known: Ranking, needs: [Demand]) -> List<Demand> {
  var kept: List<Demand> = needs
  for need in reverse needs {
    fewer = kept.filter(other => other != need)
    if deduce(known, fewer) == deduce(known, needs) { kept = fewer }
  }

  kept
}
