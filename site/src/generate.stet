// Makes puzzles. It settles a colony at random, and then takes clues away for as long as the solver
// can still reason its way back.
import random { Rng }
import ./board { Board, solves }
import ./colony { Bird, Colony, nothing_to_fill_in }
import ./dance { Dance }
import ./demands
import ./hex
import ./ranking { Place, Ranking }
import ./rules { Glance }
import ./shore { Shore }
import ./solver

const fewest_glances = 2

pub type Puzzle { pub readonly start: Board, pub readonly answer: Colony }
  // Nothing is marked at the start.
  claim @start.ruled_out.is_empty() and every mate in @start.flock.partners { mate is none }
  // There's exactly one way to settle the colony.
  claim solves(@answer, @start)
  claim every other: Colony {
    if solves(other, @start) { other == @answer }
  }

// The random search needs no proof, since whatever it finds has to get past this.
fn Puzzle.checked(birds: [Bird], glances: [Glance], take answer: Colony) -> Puzzle? {
  start = Board { flock: Colony(birds), glances }
  if solver.solved(copy start).flock != answer or not rules.is_settled(answer, glances) {
    return none
  }

  if birds.size != answer.birds.size { return none }
  for id, bird in birds {
    full = answer.birds[id]
    if full.cell != bird.cell
        or full.dance != bird.dance
        or not full.ranking.agrees_with(bird.ranking) {
      return none
    }
  }

  // The solver loses no answer.
  prove every other: Colony {
    if solves(other, start) { other == answer }
  } by {
    nothing_to_fill_in(other, answer)  // It ended on a colony that leaves nothing to choose.
  }

  Puzzle { start, answer }
}

// The same shore and number always give the same puzzle. Saved marks rely on that from one version
// to the next, which published.tests checks.
pub fn puzzle(shore: Shore, number: Int) -> Puzzle {
  var rng = random.stream(number, Int(shore))
  loop {
    answer = settled_colony(edit rng, shore)
    var start = Board { flock: Colony(answer.birds), glances: true_glances(answer) }
    if not solver.can_solve(start) { continue }

    // With every glance on show there'd be little need to think about elopements, so some go first.
    rng.shuffle(edit start.glances)
    drop_glances(edit start, answer.birds.size / 2)
    hide_places(edit rng, edit start, answer, shore)
    drop_glances(edit start, fewest_glances)
    if is_worth_playing(start, shore) {
      return Puzzle.checked(start.flock.birds, start.glances, answer)
        else panic("a clue only goes if the solver can do without it")
    }
  }
}

// A puzzle has to be hard enough for its shore, and elopements have to play a real part in it.
fn is_worth_playing(take position: Board, shore: Shore) -> Bool {
  secrets = position.flock.birds.count(bird => not bird.ranking.is_complete())
  if secrets < shore.secrets or position.glances.size < fewest_glances { return false }

  var rounds = 0, elopements = 0
  loop {
    taken = solver.advance(edit position)
    if taken.is_empty() { break }
    if taken[0] is :rule_out(_) { rounds += 1 }
    elopements += taken.count(step => step is :rule_out(found) and found.ends_in_elopement())
  }

  rounds >= shore.rounds and elopements >= position.flock.birds.size / 4
}

fn settled_colony(edit rng: Rng, shore: Shore) -> Colony {
  cells = hex.cells_of(shore.map)
  var dances = List.filled_by(cells.size, id => Dance.all[id % Dance.all.size])
  rng.shuffle(edit dances)
  var flock = Colony(List.filled_by(cells.size, id => Bird {
    cell: cells[id],
    dance: dances[id],
    ranking: random_ranking(edit rng),
  }))

  // A single bird takes a neighbor, which may leave another single, until nobody is left over.
  while flock.partners.find(none) is some(single) {
    flock.join(single, rng.choice(flock.neighbors(single)) else panic("every nest has a neighbor"))
  }

  while rng.choice(rules.elopements(flock)) is some(pair) {
    flock.set_ranking(if rng.chance(0.5) { pair.low } else { pair.high }, random_ranking(edit rng))
  }

  flock
}

fn random_ranking(edit rng: Rng) -> Ranking {
  Ranking(rng.sample(Dance.all, Dance.all.size).map(it => some(it)))
}

fn true_glances(answer: Colony) -> List<Glance> {
  answer.ids()
    .flat_map(admirer => answer.neighbors(admirer).map(admired => Glance { admirer, admired }))
    .filter(glance => glance.is_met(answer))
}

fn drop_glances(edit start: Board, keep: Int) {
  for glance in copy start.glances {
    if start.glances.size <= keep { return }
    fewer = Board { ..start, glances: start.glances.filter(other => other != glance) }
    if solver.can_solve(fewer) { start = fewer }
  }
}

// One hidden place would give itself away, and four can never be worked out.
const ways_to_hide: List<List<Place>> = [
  [0, 1],
  [0, 2],
  [0, 3],
  [1, 2],
  [1, 3],
  [2, 3],
  [0, 1, 2],
  [0, 1, 3],
  [0, 2, 3],
  [1, 2, 3],
]

fn hide_places(edit rng: Rng, edit start: Board, answer: Colony, shore: Shore) {
  var secrets = 0
  for bird in rng.sample(answer.ids(), answer.birds.size) {
    if secrets < shore.secrets and hide_some_of(edit rng, edit start, answer, bird) { secrets += 1 }
  }
}

fn hide_some_of(edit rng: Rng, edit start: Board, answer: Colony, bird: Int) -> Bool {
  full = answer.birds[bird].ranking
  finished = Board { flock: answer, glances: start.glances }
  needs = demands.from_glances(finished, bird) + demands.from_suitors(finished, bird)
  for places in rng.sample(ways_to_hide, ways_to_hide.size) {
    var known = copy full
    for place in places { known.set(place, none) }

    // The first test is much quicker than the solver, and turns down most of the tries.
    start.flock.set_ranking(bird, known)
    if demands.deduce(known, needs) == full and solver.can_solve(copy start) { return true }
  }

  start.flock.set_ranking(bird, full)
  false
}
