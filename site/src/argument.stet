// Argues against a wrong mark whose trouble may only show after other deductions.
import ./board { Board, solves }
import ./colony { Colony }
import ./game { Move }
import ./hints { is_borne_out }
import ./refute { Outcome }
import ./solver { Step, follows_from }

// A board on which the mark is supposed to be right, and the trouble that comes of that.
pub data DeadEnd { position: Board, outcome: Outcome }

// Once the earlier steps have been taken, in order, each way for the mark to be right is a dead
// end.
pub data Argument { earlier: List<Step>, dead_ends: List<DeadEnd> }

spec fn all_follow(position: Board, steps: [Step]) -> Bool {
  every step in steps { follows_from(position, step) }
}

spec fn supposes(way: Board, mark: Move) -> Bool {
  if mark is :link(pair, :ruled_out) {
    way.ruled_out.has(pair)
  } else {
    mark is :link(_, :open) | :guess(_, _, none) or is_borne_out(mark, way.flock)
  }
}

// The board has to have no wrong marks, and this one mustn't be in its answer.
pub fn against(position: Board, mark: Move) -> Argument {
  claim every end in result.dead_ends { supposes(end.position, mark) }
  claim all_follow(position, result.earlier)
  claim every answer: Colony {
    if solves(answer, position) { not is_borne_out(mark, answer) }
  }

  earlier = trimmed(position, steps_until_refuted(position, mark), mark)
  Argument { earlier, dead_ends: direct_dead_ends(after(position, earlier), mark) }
}

// A link is one board. A guess is one for each way to fill in the bird's other blanks.
fn ways(take position: Board, mark: Move) -> List<Board> {
  claim every way in result { supposes(way, mark) }

  // No way is left out.
  claim every answer: Colony {
    if solves(answer, old position) and is_borne_out(mark, answer) {
      any way in result { solves(answer, way) }
    }
  }

  match mark {
    :link(pair, :couple) => position.flock.join(pair.low, pair.high)
    :link(pair, _) => position.ruled_out.push(pair)
    :guess(bird, place, dance) => {
      var guessed = copy position.flock.birds[bird].ranking
      guessed.set(place, dance)
      var boards = List<Board>()
      for full in guessed.completions() {
        var way = copy position
        way.flock.set_ranking(bird, full)
        boards.push(way)
      }

      return boards
    }
  }

  [position]
}

// Returns none unless every way for the mark to be right ends in trouble.
fn dead_ends(position: Board, mark: Move, ignored: [Int] = []) -> List<DeadEnd>? {
  claim every answer: Colony {
    if solves(answer, position) and is_borne_out(mark, answer) { result is none }
  }

  // A chain of forced couples may be any length here, so that no step is told just to shorten one.
  // A guess forces none, so the couples that it needs are among the earlier steps.
  depth = if mark is :link(_, _) { position.flock.birds.size } else { 0 }
  var found = List<DeadEnd>()
  for way in take ways(position, mark) {
    outcome = try refute.follow(way, mark.birds(), depth, ignored: ignored)
    found.push(DeadEnd { position: way, outcome })
  }

  found
}

fn is_refuted(position: Board, mark: Move, ignored: [Int] = []) -> Bool {
  dead_ends(position, mark, ignored: ignored) is not none
}

// None of these steps contradicts the mark, since it's refuted before then.
fn steps_until_refuted(take position: Board, mark: Move) -> List<Step> {
  claim all_follow(old position, result)

  var taken = List<Step>()
  while not is_refuted(position, mark) {
    invariant every answer: Colony {
      if solves(answer, old position) { solves(answer, position) }
    }

    round = solver.steps(position)
    if round.is_empty() { panic("right marks never stop the solver") }
    for step in round {
      taken.append(solver.retake(edit position, [step]))

      // The rest of the round might fill in the very place that was guessed.
      if mark is :guess(_, _, _) and is_refuted(position, mark) { break }
    }
  }

  taken
}

// Leaves out steps until no more can go. The steps after one are worked out again without it.
fn trimmed(position: Board, take steps: List<Step>, mark: Move) -> List<Step> {
  proved require all_follow(position, steps)
  claim all_follow(position, result)

  loop {
    size = steps.size
    for at in reverse 0..size {
      var without = after(position, steps[..at])
      rest = solver.retake(edit without, steps[at + 1..])
      if is_refuted(without, mark) { steps = steps[..at] + rest }
    }

    if steps.size == size { return steps }
  }
}

fn after(take position: Board, steps: [Step]) -> Board {
  claim every answer: Colony {
    if solves(answer, old position) and all_follow(old position, steps) { solves(answer, result) }
  }

  for step in steps { solver.apply(edit position, step) }

  position
}

// Follows only the forced couples that lead to the trouble.
fn direct_dead_ends(position: Board, mark: Move) -> List<DeadEnd> {
  var ignored = List<Int>()
  for bird in position.flock.ids() {
    ignored.push(bird)
    if not is_refuted(position, mark, ignored: ignored) { _ = ignored.pop() }
  }

  dead_ends(position, mark, ignored: ignored)
    else panic("a step or a bird is only left out if the mark is still refuted")
}
