part of hints

proof fn right_marks_keep_the_answer(puzzle: Puzzle, current: Game) {
  require is_game_of(puzzle, current)
  require every mark: Move {
    if is_marked(current, mark) { is_borne_out(mark, puzzle.answer) }
  }

  claim solves(puzzle.answer, current.position)

  flock = current.position.flock
  prove every pair in current.position.ruled_out {
    not are_paired(puzzle.answer, pair.low, pair.high)
  } by {
    prove is_marked(current, :link(pair, :ruled_out))
  }

  prove every id in 0..flock.birds.size {
    flock.partners[id] is none or flock.partners[id] == puzzle.answer.partners[id]
  } by {
    if flock.partners[id] is some(mate) { prove is_marked(current, :link(Pair(id, mate), :couple)) }
  }

  prove every id in 0..flock.birds.size {
    puzzle.answer.birds[id].ranking.agrees_with(flock.birds[id].ranking)
  } by {
    prove every place in 0..4 {
      mark = Move.guess(id, place, flock.birds[id].ranking.places[place])
      if is_marked(current, mark) { is_borne_out(mark, puzzle.answer) }
    }
  }
}
