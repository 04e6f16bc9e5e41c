// Shows that something can't be so, by supposing that it is and following what happens.
import ./board { Board, solves, wanting_lasts }
import ./colony { Colony, Pair, are_paired, side_by_side }
import ./demands
import ./rules { Glance, temptation_lasts }

// The lover would leave any of its `choices`. The colony has it with one of them, and likewise has
// the bird with a partner that it could get.
pub type Elopement {
  pub readonly flock: Colony,
  pub readonly bird: Int,
  pub readonly lover: Int,
  pub readonly choices: List<Int>,
}
  // A hint is held to the same rule as a flag on the board.
  claim rules.would_elope(@flock, @bird, @lover)

// A hopeless glance is one that can't fit, whoever this single bird ends up with.
pub type Trouble =
  | elopement(Elopement)
  | broken_glance(bird: Int)
  | stranded(bird: Int)
  | hopeless_glance(bird: Int, glance: Glance)

// The bird has nobody left but this mate.
pub data Forced { bird: Int, mate: Int }

pub fn Forced.pair(self) -> Pair { Pair(@bird, @mate) }

// What's been supposed forces these couples, in order, and ends in trouble.
pub data Outcome { forced: List<Forced>, trouble: Trouble }

// A couple that's supposed, with its outcome.
pub data Refutation { supposed: Pair, outcome: Outcome }

pub fn Refutation.ends_in_elopement(self) -> Bool { @outcome.trouble is :elopement(_) }

// Follows at most `depth` forced couples, which is how far ahead a player has to look.
pub fn refute(take position: Board, supposed: Pair, depth: Int) -> Refutation? {
  claim if result is some(found) { found.supposed == supposed }
  claim every answer: Colony {
    if solves(answer, old position) and are_paired(answer, supposed.low, supposed.high) {
      result is none
    }
  }

  position.flock.join(supposed.low, supposed.high)
  Refutation { supposed, outcome: try follow(position, [supposed.low, supposed.high], depth) }
}

// Looks for trouble around the birds that something has been supposed of, and around the couples
// that are forced next to them. It doesn't ask whether an `ignored` bird is forced.
pub fn follow(
  take position: Board,
  take birds: List<Int>,
  depth: Int,
  ignored: [Int] = [],
) -> Outcome? {
  claim every answer: Colony {
    if solves(answer, old position) { result is none }
  }

  var forced = List<Forced>()
  loop {
    invariant every answer: Colony {
      if solves(answer, old position) { solves(answer, position) }
    }

    if find_trouble(position, birds) is some(trouble) { return Outcome { forced, trouble } }
    if forced.size >= depth { return none }

    singles = singles_near(position, birds).filter(bird => not ignored.has(bird))
    next = copy try forced_among(position, singles).first()
    position.flock.join(next.bird, next.mate)
    birds.extend([next.bird, next.mate])
    forced.push(next)
  }
}

pub fn forced_among(position: Board, birds: [Int]) -> List<Forced> {
  claim every it in result { side_by_side(position.flock, it.bird, it.mate) }
  claim every it in result { position.options(it.bird).size == 1 }
  claim every answer: Colony {
    if solves(answer, position) {
      every it in result { are_paired(answer, it.bird, it.mate) }
    }
  }

  birds.filter_map(bird => {
    if position.flock.partners[bird] is not none { return none }
    [mate] = position.options(bird) else return none
    some(Forced { bird, mate })
  })
}

fn singles_near(position: Board, birds: [Int]) -> List<Int> {
  flock = position.flock
  flock.ids().filter(
    other => flock.partners[other] is none and birds.any(bird => flock.are_neighbors(bird, other))
  )
}

fn find_trouble(position: Board, birds: [Int]) -> Trouble? {
  claim every answer: Colony {
    if solves(answer, position) { result is none }
  }

  for bird in birds {
    if find_elopement(position, bird) is some(found) { return :elopement(found) }
  }

  for bird in birds {
    if position.flock.partners[bird] is none { continue }
    needs = demands.from_glances(position, bird)
    if demands.deduce(position.flock.birds[bird].ranking, needs) is none {
      return :broken_glance(bird)
    }
  }

  for bird in singles_near(position, birds) {
    if position.options(bird).is_empty() {
      prove every answer: Colony { not solves(answer, position) } by {
        if solves(answer, position) and answer.partners[bird] is some(mate) {
          prove are_paired(answer, bird, mate)
        }
      }

      return :stranded(bird)
    }
  }

  for bird in birds {
    if position.flock.partners[bird] is not none { continue }
    for glance in position.glances {
      if is_hopeless(position, bird, glance) { return :hopeless_glance(bird, glance) }
    }
  }

  none
}

fn is_hopeless(position: Board, bird: Int, glance: Glance) -> Bool {
  claim every answer: Colony {
    if solves(answer, position) and position.glances.has(glance) { not result }
  } by {
    if solves(answer, position) and answer.has(bird) and answer.partners[bird] is some(mate) {
      prove are_paired(answer, bird, mate)
    }
  }

  glance.pair().has(bird) and position.options(bird).all(mate => {
    (liked, other) = if bird == glance.admirer {
      (glance.admired, mate)
    } else {
      (mate, glance.admirer)
    }

    not rules.may_prefer(position.flock, bird, liked, other)
  })
}

fn find_elopement(position: Board, bird: Int) -> Elopement? {
  claim every answer: Colony {
    if solves(answer, position) { result is none }
  }

  is_single = position.flock.partners[bird] is none
  for lover in position.flock.neighbors(bird) {
    is_keen = if is_single {
      position.is_sure_to_want(bird, lover)
    } else {
      rules.is_tempted(position.flock, bird, lover)
    }

    if is_keen and position.is_sure_to_want(lover, bird) {
      prove every answer: Colony { not solves(answer, position) } by {
        // In any answer each would still want the other, so the two would elope.
        if solves(answer, position) {
          wanting_lasts(position, answer, lover, bird)
          temptation_lasts(position.flock, answer, bird, lover)
          if is_single { wanting_lasts(position, answer, bird, lover) }
        }
      }

      choices = position.options(lover)
      for mate in position.options(bird) {
        choice = choices.first_where(it => it != mate) else continue
        var flock = copy position.flock
        flock.join(bird, mate)
        flock.join(lover, choice)
        if not rules.would_elope(flock, bird, lover) { panic("each would leave any partner") }
        return Elopement { flock, bird, lover, choices }
      }
    }
  }

  none
}
