// Solves a board as a person would, by steps that can be explained and without guessing.
import ./board { Board, solves }
import ./colony { Colony, Pair, are_paired, is_border }
import ./demands { Demand }
import ./ranking { Ranking }
import ./refute { Forced, Refutation }

pub type Step =
  | pair(Forced)
  | fill(bird: Int, filled: Ranking, needs: List<Demand>)
  | rule_out(Refutation)

// Whether what the step concludes is true of this answer.
pub spec fn is_true_of(answer: Colony, step: Step) -> Bool {
  match step {
    :pair(forced) => are_paired(answer, forced.bird, forced.mate)
    :fill(bird, filled, _) => answer.has(bird) and answer.birds[bird].ranking.agrees_with(filled)
    :rule_out(found) => is_border(answer, found.supposed)
      and not are_paired(answer, found.supposed.low, found.supposed.high)
  }
}

// A step never guesses: it's true of every answer that the board allows.
pub spec fn follows_from(position: Board, step: Step) -> Bool {
  every answer: Colony {
    if solves(answer, position) { is_true_of(answer, step) }
  }
}

// Returns every step of the easiest kind that can be taken now.
pub fn steps(position: Board) -> List<Step> {
  claim every step in result { follows_from(position, step) }

  forced = refute.forced_among(position, position.flock.ids())
  if not forced.is_empty() { return forced.map(it => Step.pair(it)) }

  fills = position.flock.ids().filter_map(bird => fill(position, bird))
  if not fills.is_empty() { return fills }

  position.flock.neighbor_pairs().filter_map(pair => rule_out(position, pair))
}

fn rule_out(position: Board, pair: Pair) -> Step? {
  claim if is_border(position.flock, pair) and result is some(step) { follows_from(position, step) }

  if not position.is_open(pair) { return none }
  :rule_out(try refute.refute(position, pair, 0))
}

fn fill(position: Board, bird: Int) -> Step? {
  claim if result is some(step) { follows_from(position, step) }

  known = position.flock.birds[bird].ranking
  if position.flock.partners[bird] is none or known.is_complete() { return none }

  needs = demands.from_glances(position, bird) + demands.from_suitors(position, bird)
  filled = try demands.deduce(known, needs)
  if filled == known { return none }
  :fill(bird, filled, needs)
}

pub fn apply(edit position: Board, step: Step) {
  claim every answer: Colony {
    if solves(answer, old position) and is_true_of(answer, step) { solves(answer, position) }
  }

  match step {
    :pair(forced) => position.flock.join(forced.bird, forced.mate)
    :fill(bird, filled, _) => position.flock.set_ranking(bird, filled)
    :rule_out(refutation) => position.ruled_out.push(refutation.supposed)
  }
}

// Takes the easiest steps, and returns them.
pub fn advance(edit position: Board) -> List<Step> {
  claim every answer: Colony {
    if solves(answer, old position) { solves(answer, position) }
  }

  found = steps(position)
  for step in found { apply(edit position, step) }

  found
}

// Takes those of the steps that follow on this board, and returns them with the reasons that it
// gives.
pub fn retake(edit position: Board, wanted: [Step]) -> List<Step> {
  claim every step in result { follows_from(old position, step) }
  claim every answer: Colony {
    if solves(answer, old position) { solves(answer, position) }
  }

  var taken = List<Step>()
  for step in wanted {
    found = again(position, step) else continue
    apply(edit position, found)
    taken.push(found)
  }

  taken
}

fn again(position: Board, step: Step) -> Step? {
  claim if result is some(found) { follows_from(position, found) }

  match step {
    :pair(forced) =>
      refute.forced_among(position, [forced.bird, forced.mate]).first().map(it => Step.pair(it))
    :fill(bird, _, _) => fill(position, bird)
    :rule_out(found) => rule_out(position, Pair(found.supposed.low, found.supposed.high))
  }
}

// Takes steps until there are none left, which loses no answer.
pub fn solved(take position: Board) -> Board {
  claim every answer: Colony {
    if solves(answer, old position) { solves(answer, result) }
  }

  while not advance(edit position).is_empty() {}

  position
}

pub fn can_solve(take position: Board) -> Bool { solved(position).is_settled() }
