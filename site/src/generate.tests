// The model here finds answers by brute force, and shares no rule with the solver.
import ./hex { Cell }
import ./samples

fn is_beside(a: Cell, b: Cell) -> Bool {
  [(2, 0), (-2, 0), (1, 1), (-1, 1), (1, -1), (-1, -1)].has((a.column - b.column, a.row - b.row))
}

fn all_pairings(birds: [Bird], mates: [Int]) -> List<List<Int>> {
  single = mates.find(-1) else return [mates]
  var found = List<List<Int>>()
  for other, bird in birds {
    if mates[other] != -1 or not is_beside(birds[single].cell, bird.cell) { continue }
    var more: List<Int> = copy mates
    more[single] = other
    more[other] = single
    found.append(all_pairings(birds, more))
  }

  found
}

// How many places higher the ranking puts one bird's dance than another's.
fn lead(full: Ranking, one: Bird, another: Bird) -> Int {
  (some(first), some(second)) = (
    full.places.find(some(one.dance)),
    full.places.find(some(another.dance)),
  ) else panic("the ranking is complete")
  second - first
}

fn rankings_true_to_glances(start: Board, mates: [Int], id: Int) -> List<Ranking> {
  birds = start.flock.birds
  birds[id].ranking.completions().filter(full => start.glances.all(glance => {
    (glance.admirer != id or lead(full, birds[glance.admired], birds[mates[id]]) > 0)
      and (glance.admired != id or lead(full, birds[mates[id]], birds[glance.admirer]) > 0)
  }))
}

// Counts the ways to go on from the rankings chosen so far, without any two birds eloping.
fn stable_ways(
  birds: [Bird],
  mates: [Int],
  choices: [List<Ranking>],
  chosen: List<Ranking>,
) -> Int {
  id = chosen.size
  if id == birds.size { return 1 }
  var ways = 0
  for full in choices[id] {
    elopes = List.filled_by(id, other => other).any(other => {
      is_beside(birds[id].cell, birds[other].cell)
        and lead(full, birds[other], birds[mates[id]]) > 0
        and lead(chosen[other], birds[id], birds[mates[other]]) > 0
    })

    if not elopes { ways += stable_ways(birds, mates, choices, chosen + [full]) }
  }

  ways
}

fn count_answers(start: Board) -> Int {
  birds = start.flock.birds
  all_pairings(birds, List.filled(birds.size, -1)).sum(mates => {
    choices = List.filled_by(birds.size, id => rankings_true_to_glances(start, mates, id))
    if choices.any(it => it.is_empty()) { 0 } else { stable_ways(birds, mates, choices, []) }
  })
}

// slow/every_colony.sh calls this for all the numbers that the page offers.
fn ambiguous_among(shore: Shore, first: Int, count: Int) -> List<Int> {
  List
    .filled_by(count, i => first + i)
    .filter(number => count_answers(puzzle(shore, number).start) != 1)
}

expect ambiguous_among(:sandbar, 990, 10) == []

test "a puzzle has exactly one answer, and it's the one that's kept" {
  set_time_limit(120s)
  made = puzzle(each(Shore.all), each(1..=8))
  expect count_answers(made.start) == 1
  expect rules.is_settled(made.answer, made.start.glances)
  expect made.start.flock.couples().is_empty()
  for id, bird in made.start.flock.birds {
    expect made.answer.birds[id].ranking.agrees_with(bird.ranking)
  }
}

test "a number always gives the same puzzle, and the next number another" {
  expect puzzle(:sandbar, 5) == puzzle(:sandbar, 5)
  expect puzzle(:sandbar, 5) != puzzle(:sandbar, 6)
}

expect Shore.all.map(shore => hex.cells_of(shore.map).size) == [8, 14, 18, 22]

// Two pairings, and two ways to fill in the first bird, show that the model can count past one.
expect count_answers(Board { flock: samples.diamond("C:CB?? C:CBWS C:CBWS C:CBWS") }) == 4

test "a puzzle is refused if it has two answers, or comes with a wrong one" {
  var twins = samples.diamond("C:CBWS C:CBWS C:CBWS C:CBWS")
  twins.join(0, 1)
  twins.join(2, 3)
  expect rules.is_settled(twins, []) and Puzzle.checked(twins.birds, [], twins) is none

  made = puzzle(:sandbar, 1)
  (birds, glances) = (made.start.flock.birds, made.start.glances)
  expect Puzzle.checked(birds, glances, made.answer) == made
  expect Puzzle.checked(birds, glances, puzzle(:sandbar, 2).answer) is none
}
