// Help that stops short of a hint: how many marks are wrong, and then where the hint would act.
import ./board { Board }
import ./game { Game, Move, is_marked }
import ./generate { Puzzle }
import ./hints { is_borne_out, is_game_of }
import ./rules
import ./words { name }

// What a hint does. The words follow "Look at Ada:".
pub table Errand | words: Str {
  fix_mistake    | "there’s a mistake to fix there"
  find_partner   | "its partner can be found"
  rule_out       | "a neighbor can be ruled out"
  fill_in        | "a blank in its ranking can be filled in"
}

// A nudge has no room for a second bird, a dance or a place, so it can't give one away.
pub type Nudge = count(wrong: Int) | pointer(bird: Int, errand: Errand)

// Whether the move runs this errand, and this is the one of its birds to name. The birds are
// numbered in the order of the alphabet.
spec fn is_pointed_at(move: Move, position: Board, bird: Int, errand: Errand) -> Bool {
  match move {
    :link(pair, :open) => errand == :fix_mistake and bird == pair.low
    :link(pair, :ruled_out) => errand == :rule_out and bird == pair.low
    :link(pair, :couple) => errand == :find_partner
      and pair.has(bird)
      and position.options(bird).size == 1
      and (bird == pair.low or position.options(pair.low).size != 1)
    :guess(id, _, dance) => bird == id
      and if dance is none { errand == :fix_mistake } else { errand == :fill_in }
  }
}

pub fn nudge(puzzle: Puzzle, current: Game, is_first: Bool) -> Nudge? {
  claim (result is none) == rules.keeps_the_rules(current.position.flock, current.position.glances)
  claim if result is some(found) { (found is :count(_)) == is_first }
  claim if is_game_of(puzzle, current) and result is some(:count(wrong)) {
    wrong == current.marks().count(mark => not is_borne_out(mark, puzzle.answer))
  }

  // It points at just what the hint would do.
  claim if result is some(:pointer(bird, errand)) {
    hints.hint(puzzle, current) is some(found)
      and not found.moves.is_empty()
      and every move in found.moves { is_pointed_at(move, current.position, bird, errand) }
  }

  // No nudge tells a player who has gone wrong to carry on, or one who hasn't to go back.
  claim if is_game_of(puzzle, current) and result is some(found) {
    warns = match found {
      :count(wrong) => wrong > 0
      :pointer(_, errand) => errand == :fix_mistake
    }

    warns == any mark: Move {
      is_marked(current, mark) and not is_borne_out(mark, puzzle.answer)
    }
  }

  if current.position.is_settled() { return none }
  if is_first { return :count(hints.wrong_marks(puzzle, current).size) }

  found = try hints.hint(puzzle, current)
  match found.moves[0] {
    :link(pair, :open) => :pointer(pair.low, :fix_mistake)
    :link(pair, :ruled_out) => :pointer(pair.low, :rule_out)
    :link(pair, :couple) => {
      has_no_choice = current.position.options(pair.low).size == 1
      :pointer(if has_no_choice { pair.low } else { pair.high }, :find_partner)
    }
    :guess(bird, _, none) => :pointer(bird, :fix_mistake)
    :guess(bird, _, some(_)) => :pointer(bird, :fill_in)
  }
}

pub fn Nudge.line(self) -> Text {
  match self {
    :count(0) => "No mark is wrong."
    :count(wrong) => "{wrong.with_noun("mark is", "marks are")} wrong."
    :pointer(bird, errand) => "Look at {name(bird)}: {errand.words}."
  }
}
