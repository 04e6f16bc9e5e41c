// Argues against a wrong couple whose trouble may only show after other deductions.
import ./board { Board, solves }
import ./colony { Colony, Pair }
import ./refute { Refutation }
import ./solver { Step, follows_from }

// The refutation holds once the earlier steps have been taken, in order.
pub data Argument { earlier: List<Step>, refutation: Refutation }

spec fn all_follow(position: Board, steps: [Step]) -> Bool {
  every step in steps { follows_from(position, step) }
}

// The board has to have no wrong marks, and the couple mustn't be in its answer.
pub fn against(position: Board, couple: Pair) -> Argument {
  claim result.refutation.supposed == couple
  claim all_follow(position, result.earlier)

  earlier = trimmed(position, steps_until_refuted(position, couple), couple)
  Argument { earlier, refutation: direct_refutation(after(position, earlier), couple) }
}

// A chain of forced couples may be any length here, so that no step is told just to shorten one.
fn is_refuted(position: Board, couple: Pair, ignored: [Int] = []) -> Bool {
  refute.refute(position, couple, position.flock.birds.size, ignored: ignored) is not none
}

// None of these steps pairs either bird or crosses the couple off, since it's refuted before then.
fn steps_until_refuted(take position: Board, couple: Pair) -> List<Step> {
  claim all_follow(old position, result)

  var taken = List<Step>()
  while not is_refuted(position, couple) {
    invariant all_follow(old position, taken)
    invariant every answer: Colony {
      if solves(answer, old position) { solves(answer, position) }
    }

    round = solver.retake(edit position, solver.steps(position))
    if round.is_empty() { panic("right marks never stop the solver") }
    taken.append(round)
  }

  taken
}

// Leaves out steps until no more can go. The steps after one are worked out again without it.
fn trimmed(position: Board, take steps: List<Step>, couple: Pair) -> List<Step> {
  proved require all_follow(position, steps)
  claim all_follow(position, result)

  loop {
    size = steps.size
    for at in reverse 0..size {
      var without = after(position, steps[..at])
      rest = solver.retake(edit without, steps[at + 1..])
      if is_refuted(without, couple) { steps = steps[..at] + rest }
    }

    if steps.size == size { return steps }
  }
}

fn after(take position: Board, steps: [Step]) -> Board {
  claim every answer: Colony {
    if solves(answer, old position) and all_follow(old position, steps) { solves(answer, result) }
  }

  for step in steps { solver.apply(edit position, step) }

  position
}

// Follows only the forced couples that lead to the trouble.
fn direct_refutation(position: Board, couple: Pair) -> Refutation {
  var ignored = List<Int>()
  for bird in position.flock.ids() {
    ignored.push(bird)
    if not is_refuted(position, couple, ignored: ignored) { _ = ignored.pop() }
  }

  refute.refute(position, couple, position.flock.birds.size, ignored: ignored)
    else panic("a step or a bird is only left out if the couple is still refuted")
}
