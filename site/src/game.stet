// A puzzle that's being played, and the moves that change it.
import json { Json }
import ./board { Board }
import ./colony { Colony, Pair, is_border, side_by_side }
import ./dance { Dance }
import ./hex { Cell }
import ./ranking { Place, Ranking }

part proofs/game

// What the player has marked between two neighbors.
pub type Link = open | couple | ruled_out

pub type Move = link(pair: Pair, link: Link) | guess(bird: Int, place: Place, dance: Dance?)

Move is Json

pub fn Move.birds(self) -> List<Int> {
  match self {
    :link(pair, _) => [pair.low, pair.high]
    :guess(bird, _, _) => [bird]
  }
}

// A mark with a damaged number may name a bird that isn't there, or two that aren't neighbors.
pub fn Move.has_a_place(self, cells: [Cell]) -> Bool {
  match self {
    :link(pair, _) =>
      cells.get(pair.low) is some(low) and cells.get(pair.high) is some(high) and low.touches(high)
    :guess(bird, _, _) => cells.get(bird) is not none
  }
}

pub type Game { pub readonly given: Colony, pub readonly position: Board }
  claim @position.flock.birds.size == @given.birds.size
  // No move changes a bird's nest, its dance, or a place in its ranking that the puzzle gave.
  claim every id in 0..@given.birds.size {
    @position.flock.birds[id].cell == @given.birds[id].cell
      and @position.flock.birds[id].dance == @given.birds[id].dance
      and @position.flock.birds[id].ranking.agrees_with(@given.birds[id].ranking)
  }
  // A cross stands between two neighbors that aren't a couple.
  claim every pair in @position.ruled_out {
    is_border(@given, pair) and @position.flock.partners[pair.low] != pair.high
  }

// A move has to be about two neighbors, or else about a place and a dance that the puzzle hid.
pub spec fn is_legal(given: Colony, move: Move) -> Bool {
  match move {
    :link(pair, _) => side_by_side(given, pair.low, pair.high)
    :guess(bird, place, dance) => given.has(bird)
      and given.birds[bird].ranking.places[place] is none
      and (dance is none
        or every other in 0..4 { given.birds[bird].ranking.places[other] != dance })
  }
}

spec fn is_played(before: Board, after: Board, move: Move) -> Bool {
  match move {
    :link(pair, link) => is_linked(before, after, Pair(pair.low, pair.high), link)
    :guess(bird, place, dance) => is_guessed(before, after, bird, place, dance)
  }
}

// The two birds are linked as asked. Nothing else changes, except that a new couple leaves its
// former partners single.
spec fn is_linked(before: Board, after: Board, pair: Pair, link: Link) -> Bool {
  is_border(before.flock, pair)
    and after.flock.birds == before.flock.birds
    and (after.flock.partners[pair.low] == pair.high) == (link == :couple)
    and after.ruled_out.has(pair) == (link == :ruled_out)
    and (every other: Pair {
      other == pair or after.ruled_out.has(other) == before.ruled_out.has(other)
    })
    and every bird in 0..before.flock.birds.size {
      mate = before.flock.partners[bird]
      is_left = (mate == pair.low or mate == pair.high) and (link == :couple or pair.has(bird))
      (link == :couple and pair.has(bird))
        or after.flock.partners[bird] == (if is_left { none } else { mate })
    }
}

// The place holds the dance. Nothing else changes, except that the dance leaves its former place.
spec fn is_guessed(before: Board, after: Board, bird: Int, place: Place, dance: Dance?) -> Bool {
  after.flock.partners == before.flock.partners
    and after.ruled_out == before.ruled_out
    and every id in 0..before.flock.birds.size {
      every at in 0..4 {
        held = before.flock.birds[id].ranking.places[at]
        now = after.flock.birds[id].ranking.places[at]
        if id == bird and at == place {
          now == dance
        } else if id == bird and held == dance {
          now is none
        } else {
          now == held
        }
      }
    }
}

// Only the start's birds and glances are used, so all that's marked comes from the moves.
pub fn Game.new(start: Board, moves: [Move] = []) -> Game {
  claim result.given.birds == start.flock.birds and result.position.glances == start.glances

  // The marks of one game never undo each other, in whatever order they're made.
  claim every original: Game {
    if original.given.birds == start.flock.birds and are_marked(original, moves) {
      has_just(result, moves)
    }
  }

  given = Colony(start.flock.birds)
  var game = Game { given, position: Board { flock: given, glances: start.glances } }
  for at, move in moves {
    invariant every original: Game {
      if original.given.birds == start.flock.birds and are_marked(original, moves) {
        has_just(game, moves[..at])
      }
    }

    spec before = game
    game.play(move)
    prove every original: Game {
      if original.given.birds == start.flock.birds and are_marked(original, moves) {
        has_just(game, moves[..at + 1])
      }
    } by {
      adds_one_mark(original, before, game, move)
    }
  }

  game
}

// Moves are read back from storage, where anyone can edit them, so one that isn't legal is ignored.
pub fn Game.play(edit self, move: Move) {
  claim @given == old @given and @position.glances == old @position.glances
  claim if not is_legal(@given, move) { @position == old @position }
  claim if is_legal(@given, move) { is_played(old @position, @position, move) }

  // A move that doesn't show changes nothing at all, so it's never a step to undo.
  claim if is_same_board(old @position, @position) { self == old self }

  match move {
    :link(pair, link) => @set_link(Pair(pair.low, pair.high), link)
    :guess(bird, place, dance) => @guess(bird, place, dance)
  }
}

fn Game.set_link(edit self, pair: Pair, link: Link) {
  proved require pair.low <= pair.high

  if not @position.flock.are_neighbors(pair.low, pair.high) { return }
  if link_between(@position, pair) == link { return }

  @position.ruled_out.retain(other => other != pair)
  if @position.flock.is_couple(pair) { @position.flock.part(pair.low) }
  match link {
    :open => {}
    :couple => @position.flock.join(pair.low, pair.high)
    :ruled_out => @position.ruled_out.push(pair)
  }
}

fn Game.guess(edit self, bird: Int, place: Place, dance: Dance?) {
  if not @given.has(bird) { return }

  var guessed = copy @position.flock.birds[bird].ranking
  guessed.set(place, dance)
  if guessed.agrees_with(@given.birds[bird].ranking) { @position.flock.set_ranking(bird, guessed) }
}

pub fn Game.is_given(self, bird: Int, place: Place) -> Bool {
  @given.birds[bird].ranking.places[place] is not none
}

pub fn link_between(position: Board, pair: Pair) -> Link {
  if position.flock.is_couple(pair) { return :couple }
  if position.ruled_out.has(pair) { :ruled_out } else { :open }
}

// What a click on a place puts there: each dance that has no other place in turn, and then none.
pub fn next_guess(known: Ranking, place: Place) -> Dance? {
  current = known.places[place].map(dance => Int(dance)) else -1
  known.missing().first_where(dance => Int(dance) > current)
}

// Whether the player has made this couple, cross or guess, and it still stands.
pub spec fn is_marked(game: Game, mark: Move) -> Bool {
  flock = game.position.flock
  match mark {
    :link(_, :open) => false
    :link(pair, :couple) => is_border(flock, pair) and flock.partners[pair.low] == pair.high
    :link(pair, :ruled_out) => game.position.ruled_out.has(pair)
    :guess(bird, place, dance) => dance is not none
      and game.given.has(bird)
      and game.given.birds[bird].ranking.places[place] is none
      and flock.birds[bird].ranking.places[place] == dance
  }
}

spec fn are_marked(game: Game, marks: [Move]) -> Bool {
  every mark in marks { is_marked(game, mark) }
}

spec fn has_just(game: Game, marks: [Move]) -> Bool {
  every mark: Move { is_marked(game, mark) == marks.has(mark) }
}

// The page keeps only a game's marks, and they bring back the same board.
pub proof fn marks_bring_it_back(start: Board, game: Game) {
  require game.given.birds == start.flock.birds and game.position.glances == start.glances
  claim is_same_board(Game(start, game.marks()).position, game.position)

  same_marks_same_board(Game(start, game.marks()), game)
}

// The order in which the crosses were made doesn't show.
spec fn is_same_board(a: Board, b: Board) -> Bool {
  a.flock == b.flock
    and a.glances == b.glances
    and every pair: Pair { a.ruled_out.has(pair) == b.ruled_out.has(pair) }
}

// Everything that the player has marked, as the moves that would mark it on a fresh board.
pub fn Game.marks(self) -> List<Move> {
  claim has_just(self, result)

  var marks = @position.flock.couples().map(pair => Move.link(pair, :couple))
  marks.append(@position.ruled_out.map(pair => Move.link(pair, :ruled_out)))
  for id, bird in @position.flock.birds {
    invariant is_listed_up_to(self, marks, id, 0)

    for place, dance in bird.ranking.places {
      invariant is_listed_up_to(self, marks, id, place)

      if dance is not none and not @is_given(id, place) { marks.push(:guess(id, place, dance)) }
    }
  }

  marks
}

pub fn empty_places(flock: Colony) -> Int {
  flock.birds.sum(bird => bird.ranking.places.count(dance => dance is none))
}
