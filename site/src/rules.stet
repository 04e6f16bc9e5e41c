// Who would elope, what a glance means, and when a colony is settled.
import ./colony { Colony, Pair, fills_in, side_by_side }
import ./ranking { Ranking, is_ahead, is_always_ahead, preference_shows }

// Whether the bird's known ranking puts the other's dance strictly ahead of its partner's.
pub fn is_tempted(flock: Colony, bird: Int, other: Int) -> Bool {
  mate = flock.partners[bird] else return false
  flock.birds[bird].ranking.shows_preference(flock.birds[other].dance, flock.birds[mate].dance)
}

// Whether the bird's known ranking puts its partner's dance strictly ahead of the other's.
pub fn is_happier(flock: Colony, bird: Int, other: Int) -> Bool {
  mate = flock.partners[bird] else return false
  flock.birds[bird].ranking.shows_preference(flock.birds[mate].dance, flock.birds[other].dance)
}

pub fn would_elope(flock: Colony, a: Int, b: Int) -> Bool {
  flock.are_neighbors(a, b) and is_tempted(flock, a, b) and is_tempted(flock, b, a)
}

// Whether a bird with this taste has a partner, and would strictly rather have the other's dance.
pub spec fn would_swap(flock: Colony, bird: Int, taste: Ranking, other: Int) -> Bool {
  flock.partners[bird] is some(mate)
    and is_ahead(taste, flock.birds[other].dance, flock.birds[mate].dance)
}

pub proof fn temptation_lasts(flock: Colony, filled: Colony, bird: Int, other: Int) {
  require side_by_side(flock, bird, other) and fills_in(filled, flock)
  claim if is_tempted(flock, bird, other) {
    would_swap(filled, bird, filled.birds[bird].ranking, other)
  }
}

// Nobody is accused on a guess. Whatever the hidden places turn out to hold, both birds strictly
// prefer each other's dance to their partner's.
pub proof fn no_false_alarm(flock: Colony, a: Int, b: Int, a_taste: Ranking, b_taste: Ranking) {
  require would_elope(flock, a, b)
  require a_taste.is_complete() and a_taste.agrees_with(flock.birds[a].ranking)
  require b_taste.is_complete() and b_taste.agrees_with(flock.birds[b].ranking)
  claim side_by_side(flock, a, b)
  claim would_swap(flock, a, a_taste, b) and would_swap(flock, b, b_taste, a)
}

// Whether the bird has a partner, and would rather have the other's dance whatever its blanks hold.
spec fn is_bound_to_swap(flock: Colony, bird: Int, other: Int) -> Bool {
  flock.partners[bird] is some(mate)
    and is_always_ahead(
      flock.birds[bird].ranking,
      flock.birds[other].dance,
      flock.birds[mate].dance,
    )
}

// Nor does a flag wait for blanks that can make no difference.
pub proof fn no_missed_alarm(flock: Colony, a: Int, b: Int) {
  require side_by_side(flock, a, b)
  require is_bound_to_swap(flock, a, b) and is_bound_to_swap(flock, b, a)
  claim would_elope(flock, a, b)

  both_orders_show(flock, a, b)  // The first is tempted,
  both_orders_show(flock, b, a)  // and so is the second.
}

// The pairs that the page flags.
pub fn elopements(flock: Colony) -> List<Pair> {
  claim every pair in result { would_elope(flock, pair.low, pair.high) }
  claim every high in 0..flock.birds.size {
    every low in 0..high {
      if would_elope(flock, low, high) { result.has(Pair { low, high }) }
    }
  }

  var found = List<Pair>()
  for high in 0..flock.birds.size {
    invariant is_flagged_up_to(flock, found, high, 0)

    for low in 0..high {
      invariant is_flagged_up_to(flock, found, high, low)

      if would_elope(flock, low, high) { found.push(Pair { low, high }) }
    }
  }

  found
}

// Whether the list has just the eloping pairs that come before this one.
spec fn is_flagged_up_to(flock: Colony, found: [Pair], high: Int, low: Int) -> Bool {
  every pair: Pair {
    is_done = pair.high < high or (pair.high == high and pair.low < low)
    found.has(pair)
      == (is_done and pair.low < pair.high and would_elope(flock, pair.low, pair.high))
  }
}

// A clue. Once the colony is settled, the admirer is tempted by the admired, who is happier with
// its own partner.
pub data Glance { admirer: Int, admired: Int }

pub fn Glance.pair(self) -> Pair { Pair(@admirer, @admired) }

// Whether a bird with this taste has a partner, and strictly prefers that partner's dance.
spec fn would_stay(flock: Colony, bird: Int, taste: Ranking, other: Int) -> Bool {
  flock.partners[bird] is some(mate)
    and is_ahead(taste, flock.birds[mate].dance, flock.birds[other].dance)
}

// What a glance says about a colony that has no blanks.
pub spec fn fits(glance: Glance, filled: Colony) -> Bool {
  (admirer, admired) = (glance.admirer, glance.admired)
  side_by_side(filled, admirer, admired)
    and would_swap(filled, admirer, filled.birds[admirer].ranking, admired)
    and would_stay(filled, admired, filled.birds[admired].ranking, admirer)
}

pub fn Glance.is_met(self, flock: Colony) -> Bool {
  flock.are_neighbors(@admirer, @admired)
    and is_tempted(flock, @admirer, @admired)
    and is_happier(flock, @admired, @admirer)
}

// Whether the couples so far contradict the glance, however the empty places are filled.
pub fn Glance.is_broken(self, flock: Colony) -> Bool {
  if flock.partners[@admirer] is some(mate) and not may_prefer(flock, @admirer, @admired, mate) {
    return true
  }

  flock.partners[@admired] is some(mate) and not may_prefer(flock, @admired, mate, @admirer)
}

pub fn may_prefer(flock: Colony, judge: Int, liked: Int, other: Int) -> Bool {
  (better, worse) = (flock.birds[liked].dance, flock.birds[other].dance)
  better != worse and not flock.birds[judge].ranking.shows_preference(worse, better)
}

// A glance that's shown as met fits, and one that's shown as broken doesn't, however the blanks are
// filled and the single birds are paired.
pub proof fn verdict_lasts(glance: Glance, flock: Colony, filled: Colony) {
  require side_by_side(flock, glance.admirer, glance.admired) and fills_in(filled, flock)
  claim if glance.is_met(flock) { fits(glance, filled) }
  claim if glance.is_broken(flock) { not fits(glance, filled) }
}

// Once both birds are paired and have no blanks, their glance is shown as one or the other.
pub proof fn verdict_comes(glance: Glance, flock: Colony) {
  require side_by_side(flock, glance.admirer, glance.admired)
  require is_finished(flock, glance.admirer) and is_finished(flock, glance.admired)
  claim glance.is_met(flock) == fits(glance, flock)
  claim glance.is_broken(flock) == not fits(glance, flock)
}

// Whether the bird has a partner, and prefers that partner's dance whatever its blanks hold.
spec fn is_bound_to_stay(flock: Colony, bird: Int, other: Int) -> Bool {
  flock.partners[bird] is some(mate)
    and is_always_ahead(
      flock.birds[bird].ranking,
      flock.birds[mate].dance,
      flock.birds[other].dance,
    )
}

// A verdict doesn't wait for blanks that can make no difference.
pub proof fn verdict_is_prompt(glance: Glance, flock: Colony) {
  require side_by_side(flock, glance.admirer, glance.admired)

  spec admirer = glance.admirer
  spec admired = glance.admired
  claim if is_bound_to_swap(flock, admirer, admired) and is_bound_to_stay(flock, admired, admirer) {
    glance.is_met(flock)
  }

  claim if is_bound_to_stay(flock, admirer, admired) or is_bound_to_swap(flock, admired, admirer) {
    glance.is_broken(flock)
  }

  both_orders_show(flock, admirer, admired)  // How the admirer feels is on show,
  both_orders_show(flock, admired, admirer)  // and so is how the admired does.
}

proof fn both_orders_show(flock: Colony, bird: Int, other: Int) {
  require side_by_side(flock, bird, other)
  claim is_tempted(flock, bird, other) == is_bound_to_swap(flock, bird, other)
  claim is_happier(flock, bird, other) == is_bound_to_stay(flock, bird, other)

  if flock.partners[bird] is some(mate) {
    (home, away) = (flock.birds[mate].dance, flock.birds[other].dance)
    preference_shows(flock.birds[bird].ranking, away, home)  // This is for a swap,
    preference_shows(flock.birds[bird].ranking, home, away)  // and this for staying.
  }
}

pub spec fn is_finished(flock: Colony, bird: Int) -> Bool {
  flock.partners[bird] is not none and flock.birds[bird].ranking.is_complete()
}

// Whether everyone is paired, every blank is filled, every glance fits and nobody would elope.
pub spec fn keeps_the_rules(flock: Colony, glances: [Glance]) -> Bool {
  size = flock.birds.size
  is_stable = every a in 0..size {
    every b in 0..size {
      not (side_by_side(flock, a, b)
        and would_swap(flock, a, flock.birds[a].ranking, b)
        and would_swap(flock, b, flock.birds[b].ranking, a))
    }
  }

  is_stable
    and (every bird in 0..size { is_finished(flock, bird) })
    and every glance in glances { fits(glance, flock) }
}

// The game is won by these rules alone, and not by matching a stored answer.
pub fn is_settled(flock: Colony, glances: [Glance]) -> Bool {
  claim result == keeps_the_rules(flock, glances)

  flock.partners.all(mate => mate is not none)
    and flock.birds.all(bird => bird.ranking.is_complete())
    and elopements(flock).is_empty()
    and glances.all(glance => glance.is_met(flock))
}
