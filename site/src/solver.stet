// Solves a board as a person would, by steps that can be explained and without guessing.
import ./board { Board }
import ./demands { Demand }
import ./ranking { Ranking }
import ./refute { Forced, Refutation }

pub type Step =
  | pair(Forced)
  | fill(bird: Int, filled: Ranking, needs: List<Demand>)
  | rule_out(Refutation)

// Returns every step of the easiest kind that can be taken now.
pub fn steps(position: Board) -> List<Step> {
  forced = refute.forced_among(position, position.flock.ids())
  if not forced.is_empty() { return forced.map(it => Step.pair(it)) }

  fills = position.flock.ids().filter_map(bird => fill(position, bird))
  if not fills.is_empty() { return fills }

  position.flock.neighbor_pairs()
    .filter(pair => position.is_open(pair))
    .filter_map(pair => refute.refute(position, pair, 0))
    .map(it => Step.rule_out(it))
}

fn fill(position: Board, bird: Int) -> Step? {
  known = position.flock.birds[bird].ranking
  if position.flock.partners[bird] is none or known.is_complete() { return none }

  needs = demands.from_glances(position, bird) + demands.from_suitors(position, bird)
  filled = try demands.deduce(known, needs)
  if filled == known { return none }
  :fill(bird, filled, needs)
}

pub fn apply(edit position: Board, step: Step) {
  match step {
    :pair(forced) => position.flock.join(forced.bird, forced.mate)
    :fill(bird, filled, _) => position.flock.set_ranking(bird, filled)
    :rule_out(refutation) => position.ruled_out.push(refutation.supposed)
  }
}

// Takes the easiest steps, and returns them.
pub fn advance(edit position: Board) -> List<Step> {
  found = steps(position)
  for step in found { apply(edit position, step) }
  found
}

pub fn can_solve(take position: Board) -> Bool {
  while not advance(edit position).is_empty() {}
  position.is_settled()
}
