import ./samples { diamond, ranking_of }

fn start() -> Board { Board { flock: diamond("C:W??B B:???S W:CBWS S:??WS") } }

fn ranking_after(moves: [Move]) -> Ranking { Game(start(), moves).position.flock.birds[0].ranking }

test "two neighbors are a couple or ruled out, but never both" {
  (first, second) = (each(Link.all), each(Link.all))
  game = Game(start(), [:link(Pair(0, 1), first), :link(Pair(0, 1), second)])
  expect link_between(game.position, Pair(0, 1)) == second
  expect game.marks().size == (if second == :open { 0 } else { 1 })
}

test "ruling out one neighbor leaves a bird's couple with another alone" {
  game = Game(start(), [:link(Pair(0, 1), :couple), :link(Pair(0, 2), :ruled_out)])
  expect game.position.flock.couples() == [Pair(0, 1)]
}

test "a guess takes a dance from another guess, but never from the puzzle" {
  expect ranking_after([:guess(0, 1, :strut)]) == ranking_of("WS?B")
  expect ranking_after([:guess(0, 1, :strut), :guess(0, 2, :strut)]) == ranking_of("W?SB")
  expect ranking_after([:guess(0, 1, :bow)]) == ranking_of("W??B")
  expect ranking_after([:guess(0, 0, :strut), :guess(0, 3, none)]) == ranking_of("W??B")
}

test "a move about strangers, or birds that don't exist, is ignored" {
  pair = each(Pair(0, 3), Pair(1, 1), Pair(-1, 0), Pair(3, 4))
  expect Game(start(), [:link(pair, each(Link.all)), :guess(4, 0, :bow)]) == Game(start())
}

type BirdId = Int where 0 <= it < 4

test "a game's marks bring it back" (
  links: List<(BirdId, BirdId, Link)>,
  guesses: List<(BirdId, Place, Dance?)>,
) {
  var game = Game(start())
  for (low, high, link) in links { game.play(:link(Pair { low, high }, link)) }
  for (bird, place, dance) in guesses { game.play(:guess(bird, place, dance)) }
  expect Game(start(), game.marks()) == game
}

test "clicking a place goes through the dances that are free, and then empties it" {
  expect next_guess(ranking_of("?B?S"), 0) == :sky_call
  expect next_guess(ranking_of("CB?S"), 0) == :wing_fan
  expect next_guess(ranking_of("WB?S"), 0) is none
}

expect empty_places(start().flock) == 7
