part of game

// A game that has some of the original's marks can take one more, and loses none.
proof fn adds_one_mark(original: Game, before: Game, after: Game, move: Move) {
  require original.given.birds == before.given.birds and after.given == before.given
  require is_marked(original, move)
  require every mark: Move {
    if is_marked(before, mark) { is_marked(original, mark) }
  }

  require if is_legal(before.given, move) { is_played(before.position, after.position, move) }
  claim every mark: Move {
    is_marked(after, mark) == (mark == move or is_marked(before, mark))
  }
}

proof fn same_marks_same_board(a: Game, b: Game) {
  require a.given.birds == b.given.birds and a.position.glances == b.position.glances
  require every mark: Move { is_marked(a, mark) == is_marked(b, mark) }
  claim is_same_board(a.position, b.position)

  marks_show(a, b)
  marks_show(b, a)
}

// A game that has all of another's marks shows all of its crosses, couples and places.
proof fn marks_show(a: Game, b: Game) {
  require a.given.birds == b.given.birds
  require every mark: Move {
    if is_marked(a, mark) { is_marked(b, mark) }
  }

  claim every pair in a.position.ruled_out { b.position.ruled_out.has(pair) } by {
    prove is_marked(a, :link(pair, :ruled_out))
  }

  claim every id in 0..a.given.birds.size {
    a.position.flock.partners[id] is none
      or a.position.flock.partners[id] == b.position.flock.partners[id]
  } by {
    if a.position.flock.partners[id] is some(mate) {
      prove is_marked(a, :link(Pair(id, mate), :couple))
    }
  }

  claim every id in 0..a.given.birds.size {
    b.position.flock.birds[id].ranking.agrees_with(a.position.flock.birds[id].ranking)
  } by {
    prove every place in 0..4 {
      mark = Move.guess(id, place, a.position.flock.birds[id].ranking.places[place])
      if is_marked(a, mark) { is_marked(b, mark) }
    }
  }
}

// Whether the list has the game's links, and its guesses that come before this bird's place.
spec fn is_listed_up_to(game: Game, marks: [Move], bird: Int, place: Int) -> Bool {
  every mark: Move {
    is_later = mark is :guess(id, at, _) and (id > bird or (id == bird and at >= place))
    marks.has(mark) == (is_marked(game, mark) and not is_later)
  }
}
