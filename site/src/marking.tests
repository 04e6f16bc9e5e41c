// Helpers for the tests: right and wrong marks on a real colony.
import random { Rng }
import ./dance { Dance }
import ./game { Game, Link, Move }
import ./generate { Puzzle }

// Counts the couples, crosses and places on the board that match the answer, and those that don't.
pub fn right_and_wrong(puzzle: Puzzle, current: Game) -> (Int, Int) {
  (flock, answer) = (current.position.flock, puzzle.answer)
  var verdicts = current.position.ruled_out.map(pair => answer.partners[pair.low] != pair.high)
  for id, bird in flock.birds {
    if flock.partners[id] is some(mate) and id < mate { verdicts.push(answer.partners[id] == mate) }
    for place, dance in bird.ranking.places {
      if dance is not none {
        verdicts.push(answer.birds[id].ranking.places[place] == dance)
      }
    }
  }

  (verdicts.count(it => it), verdicts.count(it => not it))
}

// Makes some right marks in no sensible order, as a lucky guesser would, and then some random ones.
pub fn half_played(edit rng: Rng, puzzle: Puzzle, lucky: Int, scribbles: Int) -> Game {
  var current = Game(puzzle.start)
  for turn in 0..lucky + scribbles {
    pair = rng.choice(puzzle.answer.neighbor_pairs()) else panic("birds have neighbors")
    if turn < lucky {
      place = rng.below(4)
      current.play(:link(pair, if puzzle.answer.is_couple(pair) { :couple } else { :ruled_out }))
      current.play(:guess(pair.high, place, puzzle.answer.birds[pair.high].ranking.places[place]))
    } else {
      current.play(:link(pair, Link.all[rng.below(3)]))
      current.play(:guess(pair.low, rng.below(4), rng.choice(Dance.all)))
    }
  }

  current
}

// Each wrong mark that can be made on a fresh board.
pub fn every_mistake(puzzle: Puzzle) -> List<Move> {
  answer = puzzle.answer
  var marks = answer.neighbor_pairs()
    .map(pair => Move.link(pair, if answer.is_couple(pair) { :ruled_out } else { :couple }))
  for id, bird in puzzle.start.flock.birds {
    for place, given in bird.ranking.places {
      for dance in bird.ranking.missing() {
        if given is none and answer.birds[id].ranking.places[place] != dance {
          marks.push(:guess(id, place, dance))
        }
      }
    }
  }

  marks
}
