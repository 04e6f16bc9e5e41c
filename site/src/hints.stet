// Chooses what to show a player who is stuck: a mistake if there is one, and otherwise a next step.
import ./argument
import ./board { Board, solves }
import ./colony { Colony, Pair, are_paired, is_border }
import ./demands { Demand }
import ./game { Game, Move, is_marked }
import ./generate { Puzzle }
import ./ranking { Ranking }
import ./refute { Forced, Refutation }
import ./rules
import ./scenes { Beat }
import ./solver
import ./words { both, name, ordinal }

part proofs/hints

// A wrong couple whose trouble shows within this many forced couples is parted before any other.
const longest_chain = 4

// `advice` says in a few words what the moves do.
pub data Hint { beats: List<Beat>, advice: Text, moves: List<Move> }

// A wrong mark, and the scenes that show why it's wrong.
data Story { mistake: Move, beats: List<Beat> }

// Whether the move makes a couple, a cross or a guess that the answer bears out.
pub spec fn is_borne_out(move: Move, answer: Colony) -> Bool {
  match move {
    :link(_, :open) => false
    :link(pair, :couple) => are_paired(answer, pair.low, pair.high)
    :link(pair, :ruled_out) =>
      is_border(answer, pair) and not are_paired(answer, pair.low, pair.high)
    :guess(bird, place, dance) =>
      answer.has(bird) and dance is not none and answer.birds[bird].ranking.places[place] == dance
  }
}

// Whether the move takes away a mark that the answer doesn't bear out.
spec fn erases_a_mistake(move: Move, current: Game, answer: Colony) -> Bool {
  any mark: Move {
    is_marked(current, mark) and not is_borne_out(mark, answer) and move == eraser(mark)
  }
}

spec fn eraser(mark: Move) -> Move {
  match mark {
    :link(pair, _) => :link(pair, :open)
    :guess(bird, place, _) => :guess(bird, place, none)
  }
}

pub spec fn is_game_of(puzzle: Puzzle, current: Game) -> Bool {
  current.given.birds == puzzle.start.flock.birds
    and current.position.glances == puzzle.start.glances
}

pub fn hint(puzzle: Puzzle, current: Game) -> Hint? {
  // A player who hasn't won is never left without a hint.
  claim (result is none) == rules.keeps_the_rules(current.position.flock, current.position.glances)

  // A hint never adds a wrong mark, or erases a right one.
  claim if is_game_of(puzzle, current) and result is some(found) {
    every move in found.moves {
      is_borne_out(move, puzzle.answer) or erases_a_mistake(move, current, puzzle.answer)
    }
  }

  // It only pairs two birds if one of them has nobody else left.
  claim if result is some(found) {
    every move in found.moves {
      if move is :link(pair, :couple) {
        current.position.options(pair.low).size == 1
          or current.position.options(pair.high).size == 1
      }
    }
  }

  // It never erases a mark with nothing but a verdict.
  claim if result is some(found) {
    every move in found.moves {
      if move is :link(_, :open) | :guess(_, _, none) { found.beats.size > 1 }
    }
  }

  position = current.position
  if position.is_settled() { return none }

  mistakes = wrong_marks(puzzle, current)
  if mistakes.is_empty() { return next_step(position) }

  story = flagged_story(position, puzzle.answer, mistakes) else {
    sound =
      Game(puzzle.start, current.marks().filter(mark => is_right(mark, puzzle.answer))).position
    quick_couple_story(sound, mistakes) else argued_story(sound, mistakes[0])
  }

  correction(position, story)
}

// Two birds would elope on the player's own board, so nothing has to be supposed.
fn flagged_story(position: Board, answer: Colony, mistakes: [Move]) -> Story? {
  lovers = try rules.elopements(position.flock).first()
  Story {
    mistake: cause_of(lovers, position.flock, answer, mistakes),
    beats: scenes.elopement(position, lovers.low, lovers.high),
  }
}

// A wrong couple that soon leads to trouble, on a board that has just the right marks. This has a
// route of its own because it chooses among the mistakes: it's cheap enough to try on every wrong
// couple, and so finds the one that's easiest to see. An elopement comes first, and then the
// shortest chain. `argument.against` is given its mark, and may run the solver many times over.
fn quick_couple_story(sound: Board, mistakes: [Move]) -> Story? {
  refutations = mistakes.filter_map(mark => {
    :link(pair, :couple) = mark else return none
    refute.refute(sound, pair, longest_chain)
  })

  best = try refutations.min_by(it => (not it.ends_in_elopement(), it.outcome.forced.size))
  Story { mistake: :link(best.supposed, :couple), beats: scenes.refutation(sound, best) }
}

// This works for any wrong mark, but may have to tell other deductions first.
fn argued_story(sound: Board, mistake: Move) -> Story {
  Story { mistake, beats: scenes.argument(sound, mistake, argument.against(sound, mistake)) }
}

pub fn wrong_marks(puzzle: Puzzle, current: Game) -> List<Move> {
  claim if is_game_of(puzzle, current) {
    every mark in result {
      is_marked(current, mark) and not is_borne_out(mark, puzzle.answer)
    }
  }

  claim if is_game_of(puzzle, current) and result.is_empty() {
    solves(puzzle.answer, current.position)
  } by {
    right_marks_keep_the_answer(puzzle, current)
  }

  current.marks().filter(mark => not is_right(mark, puzzle.answer))
}

fn is_right(mark: Move, answer: Colony) -> Bool {
  match mark {
    :link(pair, link) => answer.is_couple(pair) == (link == :couple)
    :guess(bird, place, dance) => answer.birds[bird].ranking.places[place] == dance
  }
}

// The mistake that an elopement points to. It only counts against a couple if both lovers really do
// want each other.
fn cause_of(lovers: Pair, flock: Colony, answer: Colony, mistakes: [Move]) -> Move {
  claim mistakes.has(result)

  misleading_guess(flock, answer, mistakes, lovers.low, lovers.high)
    else misleading_guess(flock, answer, mistakes, lovers.high, lovers.low)
    else mistakes.first_where(
      mark => mark is :link(pair, :couple) and (lovers.has(pair.low) or lovers.has(pair.high))
    )
    else panic("nobody elopes in the answer")
}

// Returns none if the bird really is tempted by the other. Otherwise this erases its wrong guesses
// in turn, and returns the one that the temptation goes with.
fn misleading_guess(
  take flock: Colony,
  answer: Colony,
  mistakes: [Move],
  bird: Int,
  other: Int,
) -> Move? {
  claim if result is some(guess) { mistakes.has(guess) }

  var known = copy flock.birds[bird].ranking
  flock.set_ranking(bird, answer.birds[bird].ranking)
  if rules.is_tempted(flock, bird, other) { return none }

  for mark in mistakes {
    if mark is :guess(id, place, _) and id == bird {
      known.set(place, none)
      flock.set_ranking(bird, known)
      if not rules.is_tempted(flock, bird, other) { return mark }
    }
  }

  panic("right guesses only show what's true")
}

fn correction(position: Board, take story: Story) -> Hint {
  claim result.moves == [eraser(old story.mistake)]

  match story.mistake {
    :link(pair, link) => {
      (line, advice) = if link == :couple {
        ("{both(pair)} don’t belong together.", "Part {both(pair)}")
      } else {
        ("{both(pair)} were ruled out too soon.", "Give {both(pair)} a chance")
      }

      story.beats.push(scenes.still(line, position, [pair.low, pair.high]))
      Hint { beats: story.beats, advice, moves: [:link(pair, :open)] }
    }
    :guess(bird, place, _) => {
      story.beats.push(
        scenes.still("You’ve guessed {name(bird)}’s {ordinal(place)} place wrong.", position, [
          bird,
        ])
      )
      Hint { beats: story.beats, advice: "Erase that guess", moves: [:guess(bird, place, none)] }
    }
  }
}

fn next_step(position: Board) -> Hint {
  claim every answer: Colony {
    if solves(answer, position) {
      every move in result.moves { is_borne_out(move, answer) }
    }
  }

  steps = solver.steps(position)
  first = steps.first() else panic("right marks never stop the solver")
  match first {
    :pair(forced) => pairing(position, forced)
    :fill(bird, filled, needs) => filling(position, bird, filled, needs)
    :rule_out(_) => {
      found = steps.filter_map(step => if step is :rule_out(it) { some(it) } else { none })
      ruling_out(position, most_useful(position, found) else panic("the first step is among them"))
    }
  }
}

// Works on the bird that the fewest crosses would leave with one partner, so that a run of hints
// soon leads to a couple. Elopements come first, since they're what the puzzle is about.
fn most_useful(position: Board, found: [Refutation]) -> Refutation? {
  found.min_by(it => {
    distance = min(
      distance_to_partner(position, found, it.supposed.low),
      distance_to_partner(position, found, it.supposed.high),
    )
    (distance.0, not it.ends_in_elopement(), distance.1)
  })
}

// How many options the bird has after these refutations, and how many before them.
fn distance_to_partner(position: Board, found: [Refutation], bird: Int) -> (Int, Int) {
  options = position.options(bird).size
  (options - found.count(it => it.supposed.has(bird)), options)
}

fn pairing(position: Board, forced: Forced) -> Hint {
  line = "{name(forced.bird)} has nobody left but {name(forced.mate)}."
  Hint {
    beats: [scenes.still(line, position, [forced.bird, forced.mate])],
    advice: "Pair {both(forced.pair())}",
    moves: [:link(forced.pair(), :couple)],
  }
}

fn ruling_out(position: Board, found: Refutation) -> Hint {
  pair = found.supposed
  moral = scenes.still("{both(pair)} can’t be a couple.", position, [pair.low, pair.high])
  Hint {
    beats: scenes.refutation(position, found) + [moral],
    advice: "Rule out {both(pair)}",
    moves: [:link(pair, :ruled_out)],
  }
}

fn filling(position: Board, bird: Int, filled: Ranking, needs: [Demand]) -> Hint {
  claim every move in result.moves {
    move is :guess(id, place, some(dance)) and id == bird and filled.places[place] == dance
  }

  known = position.flock.birds[bird].ranking
  moves = filled.added_since(known).map(((place, dance)) => Move.guess(bird, place, dance))
  var beats = demands.essential(known, needs).map(need => scenes.demand(position, bird, need))
  beats.push(scenes.still("{words.finding(bird, known, filled)}.", position, [bird]))
  Hint { beats, advice: "Write that down", moves }
}
