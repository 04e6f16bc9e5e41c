// Argues against a wrong mark whose trouble may only show after other deductions.
import ./board { Board, solves }
import ./colony { Colony }
import ./game { Move }
import ./refute { Outcome }
import ./solver { Step, follows_from }

// Once the earlier steps have been taken, in order, the mark has this outcome.
pub data Argument { earlier: List<Step>, outcome: Outcome }

spec fn all_follow(position: Board, steps: [Step]) -> Bool {
  every step in steps { follows_from(position, step) }
}

// The board has to have no wrong marks, and this one mustn't be in its answer.
pub fn against(position: Board, mark: Move) -> Argument {
  claim all_follow(position, result.earlier)

  earlier = trimmed(position, steps_until_refuted(position, mark), mark)
  Argument { earlier, outcome: direct_outcome(after(position, earlier), mark) }
}

// A chain of forced couples may be any length here, so that no step is told just to shorten one.
fn outcome_of(take position: Board, mark: Move, ignored: [Int] = []) -> Outcome? {
  :link(pair, link) = mark else panic("a guess has no story")
  if link == :couple {
    position.flock.join(pair.low, pair.high)
  } else {
    position.ruled_out.push(pair)
  }

  depth = position.flock.birds.size
  refute.follow(position, [pair.low, pair.high], depth, ignored: ignored)
}

fn is_refuted(position: Board, mark: Move, ignored: [Int] = []) -> Bool {
  outcome_of(position, mark, ignored: ignored) is not none
}

// None of these steps contradicts the mark, since it's refuted before then.
fn steps_until_refuted(take position: Board, mark: Move) -> List<Step> {
  claim all_follow(old position, result)

  var taken = List<Step>()
  while not is_refuted(position, mark) {
    invariant all_follow(old position, taken)
    invariant every answer: Colony {
      if solves(answer, old position) { solves(answer, position) }
    }

    round = solver.retake(edit position, solver.steps(position))
    if round.is_empty() { panic("right marks never stop the solver") }
    taken.append(round)
  }

  taken
}

// Leaves out steps until no more can go. The steps after one are worked out again without it.
fn trimmed(position: Board, take steps: List<Step>, mark: Move) -> List<Step> {
  proved require all_follow(position, steps)
  claim all_follow(position, result)

  loop {
    size = steps.size
    for at in reverse 0..size {
      var without = after(position, steps[..at])
      rest = solver.retake(edit without, steps[at + 1..])
      if is_refuted(without, mark) { steps = steps[..at] + rest }
    }

    if steps.size == size { return steps }
  }
}

fn after(take position: Board, steps: [Step]) -> Board {
  claim every answer: Colony {
    if solves(answer, old position) and all_follow(old position, steps) { solves(answer, result) }
  }

  for step in steps { solver.apply(edit position, step) }

  position
}

// Follows only the forced couples that lead to the trouble.
fn direct_outcome(position: Board, mark: Move) -> Outcome {
  var ignored = List<Int>()
  for bird in position.flock.ids() {
    ignored.push(bird)
    if not is_refuted(position, mark, ignored: ignored) { _ = ignored.pop() }
  }

  outcome_of(position, mark, ignored: ignored)
    else panic("a step or a bird is only left out if the mark is still refuted")
}
