// Reads each sentence of a hint as a player would, and checks it against the board on show. It
// works from the words alone, and shares no reasoning with the solver or the scenes.
import random
import ./board { Board }
import ./colony { Colony, Pair }
import ./dance { Dance }
import ./game { Game, Move }
import ./generate { Puzzle }
import ./hints { Hint }
import ./logbook { Number }
import ./marking
import ./ranking { Ranking }
import ./scenes { Act, Beat }
import ./shore { Shore }
import ./words { name }

// All that a hint can say. X stands for a bird, D for a dance and N for a place.
table Form       | pattern: Str {
  suppose        | "Suppose that X and X are a couple."
  suppose_apart  | "Suppose that X and X stay apart."
  suppose_guess  | "Suppose that X ranks the D N."
  puts           | "That puts the D N."
  leaves_two     | "That leaves the D and the D for the other blanks."
  first_try      | "First try the D N and the D N."
  next_try       | "Now try the D N and the D N."
  forced         | "Then X has nobody left but X."
  stranded       | "Then X has nobody left at all."
  longs          | "X would rather have X’s D than X’s D."
  left_with_one  | "X is left with X’s D, but would rather have X’s D."
  left_with_some | "X is left with X’s D or X’s D, but would rather have X’s D."
  flight         | "So X and X elope, and leave X and X behind."
  glances        | "X glances at X, and so must rank X’s D above X’s D."
  glanced_at     | "X doesn’t return X’s glance, and so must rank X’s D above X’s D."
  single_glances | "X glances at X, and so must rank X’s D above a partner’s dance."
  single_admired | "X doesn’t return X’s glance, and so must rank a partner’s dance above X’s D."
  unfit_one      | "But X is left with X’s D, so that glance can’t fit."
  unfit_some     | "But X is left with X’s D or X’s D, so that glance can’t fit."
  leaves_one     | "X would leave X for X. They’d elope, unless X ranks X’s D above X’s D."
  leaves_some    | "X would leave X or X for X. They’d elope, unless X ranks X’s D above X’s D."
  pining         | "But a glance passes between them, and no bird pines for its own partner."
  same_dance     | "But those are the same dance."
  no_room        | "But X’s ranking has no room for that."
  pair           | "X has nobody left but X."
  rule_out       | "X and X can’t be a couple."
  fill_one       | "X has to rank the D N."
  fill_some      | "X has to rank the D N and the D N."
  wrong_couple   | "X and X don’t belong together."
  wrong_cross    | "X and X were ruled out too soon."
  wrong_guess    | "You’ve guessed X’s N place wrong."
  must_pair      | "X and X must be a couple."
  nobody_else    | "X has nobody else left"
  would_strand   | "X would have nobody left"
  would_elope    | "X and X would elope"
  would_not_fit  | "X’s glance at X wouldn’t fit"
}

// A deduction that's told in one line has `reasons`, which are the clauses after its "since".
data Sentence {
  form: Form,
  birds: List<Int>,
  dances: List<Dance>,
  places: List<Int>,
  reasons: List<Sentence> = [],
}

// Also checks that each "Ada’s Bow" is the dance that Ada does.
fn parse(line: Str, flock: Colony) -> Sentence {
  if line.cut_text(", since ") is (finding, some(why)) {
    said = parse("{finding}.", flock)
    expect why.starts_with("otherwise ") == (said.form is :fill_one | :fill_some)
    clauses = why.trim_prefix("otherwise ").trim_suffix(".").split_text(", or ")
    return Sentence { ..said, reasons: clauses.map(clause => parse(clause, flock)) }
  }

  names = flock.ids().map(name)
  var pattern = List<u8>(), birds = List<Int>(), dances = List<Dance>(), places = List<Int>()
  var rest = line.bytes
  while not rest.is_empty() {
    if names.find_where(it => rest.starts_with(it)) is some(bird) {
      birds.push(bird)
      pattern.push('X')
      rest = rest[names[bird].size..]
    } else if Dance.all.first_where(it => rest.starts_with(it.label)) is some(dance) {
      if pattern.ends_with("X’s ") { expect flock.birds[birds[birds.size - 1]].dance == dance }
      dances.push(dance)
      pattern.push('D')
      rest = rest[dance.label.size..]
    } else if ["1st", "2nd", "3rd", "4th"].find_where(it => rest.starts_with(it)) is some(place) {
      places.push(place)
      pattern.push('N')
      rest = rest[3..]
    } else {
      pattern.push(rest[0])
      rest = rest[1..]
    }

    // A list of three or more has the same form as a list of two.
    for item in [" or X", " or X’s D", " and the D N"] {
      if pattern.ends_with(item.repeat(2)) { pattern.truncate(pattern.size - item.size) }
    }
  }

  form = Form.all.first_where(it => it.pattern.bytes == pattern) else panic("unknown form: {line}")
  Sentence { form, birds, dances, places }
}

fn could_get(shown: Board, bird: Int) -> List<Int> {
  if shown.flock.partners[bird] is some(mate) { return [mate] }
  shown.flock.neighbors(bird).filter(other => {
    shown.flock.partners[other] is none
      and not shown.ruled_out.has(Pair(bird, other))
      and not glances_at(shown, bird, other)
      and not glances_at(shown, other, bird)
  })
}

fn glances_at(shown: Board, bird: Int, other: Int) -> Bool {
  shown.glances.any(it => it.admirer == bird and it.admired == other)
}

// The judge ranks the dance of `liked` above that of `other`.
data Preference { judge: Int, liked: Int, other: Int }

fn Preference.holds_in(self, full: Ranking, flock: Colony) -> Bool {
  (better, worse) = (flock.birds[@liked].dance, flock.birds[@other].dance)
  full.places.filter(it => it == better or it == worse) == [some(better), some(worse)]
}

fn Preference.is_true(self, answer: Colony) -> Bool {
  @holds_in(answer.birds[@judge].ranking, answer)
}

// Whether the guess in this place, alone or with other wrong ones, is what shows the preference.
fn Preference.rests_on(self, place: Int, real: Colony, answer: Colony) -> Bool {
  (guessed, truth) = (real.birds[@judge].ranking.places, answer.birds[@judge].ranking.places)
  for kept in 0..16 {
    known = Ranking(List.filled_by(4, at => {
      if guessed[at] == truth[at] or (kept >> at) & 1 == 1 { guessed[at] } else { none }
    }))

    var without = copy known
    without.set(place, none)
    if known.completions().all(full => @holds_in(full, real))
        and not without.completions().all(full => @holds_in(full, real)) {
      return true
    }
  }

  false
}

// Whether the bird has to prefer this neighbor to anyone that it could end up with.
fn would_leave_for(shown: Board, judge: Int, liked: Int) -> Bool {
  tastes = shown.flock.birds[judge].ranking.completions()
  shown.flock.are_neighbors(judge, liked) and could_get(shown, judge).all(other => {
    tastes.all(full => Preference { judge, liked, other }.holds_in(full, shown.flock))
  })
}

// What the judge has to prefer to keep clear of this trouble, or none if there's no such threat.
fn way_round(shown: Board, judge: Int, reason: Sentence) -> Preference? {
  mate = try shown.flock.partners[judge]
  [first, second] = reason.birds else return none
  if judge != first and judge != second { return none }

  other = if judge == first { second } else { first }
  is_real = match reason.form {
    :would_not_fit => glances_at(shown, first, second)
    :would_elope => not could_get(shown, other).is_empty()
      and would_leave_for(shown, other, judge)
      and shown.flock.birds[other].dance != shown.flock.birds[mate].dance
    else => false
  }

  if not is_real { return none }
  if reason.form == :would_not_fit and judge == first {
    return Preference { judge, liked: other, other: mate }
  }

  Preference { judge, liked: mate, other }
}

// The ways to fill in the judge's ranking that keep clear of all these troubles.
fn safe_tastes(shown: Board, judge: Int, reasons: [Sentence]) -> List<Ranking>? {
  musts = reasons.filter_map(reason => way_round(shown, judge, reason))
  if musts.size < reasons.size { return none }
  shown.flock.birds[judge].ranking.completions()
    .filter(full => musts.all(it => it.holds_in(full, shown.flock)))
}

// The board with a deduction marked on it, or none if that doesn't follow from its reasons.
fn deduced(take shown: Board, said: Sentence) -> Board? {
  reason = said.reasons[0]
  match (said.form, said.birds[..]) {
    (:must_pair, [a, b]) => {
      (:nobody_else, [bird]) = (reason.form, reason.birds[..]) else return none
      if could_get(shown, bird).map(mate => Pair(bird, mate)) != [Pair(a, b)] { return none }
      shown.flock.join(a, b)
    }
    (:rule_out, [a, b]) => {
      var supposed = copy shown
      supposed.flock.join(a, b)
      is_doomed = if reason.form == :would_strand {
        could_get(supposed, reason.birds[0]).is_empty()
      } else {
        [a, b].any(judge => safe_tastes(supposed, judge, said.reasons)?.size == 0)
      }

      if not is_doomed or not could_get(shown, a).has(b) { return none }
      shown.ruled_out.push(Pair(a, b))
    }
    (:fill_one | :fill_some, [bird]) => {
      tastes = try safe_tastes(shown, bird, said.reasons)
      for at, place in said.places {
        if tastes.any(full => full.places[place] != said.dances[at]) { return none }
      }

      _ = write_places(edit shown, bird, said)
    }
    else => panic("only a deduction has reasons")
  }

  shown
}

// Writes the sentence's dances in the bird's ranking, and returns that.
fn write_places(edit shown: Board, bird: Int, said: Sentence) -> Ranking {
  var known = copy shown.flock.birds[bird].ranking
  for at, place in said.places { known.set(place, said.dances[at]) }
  shown.flock.set_ranking(bird, known)
  known
}

// Whether any partner that the judge could get would let it feel as this sentence says it must.
fn has_hope(shown: Board, judge: Int, said: Sentence) -> Bool {
  neighbor = said.birds[1]
  could_get(shown, judge).any(mate => {
    is_admirer = said.form is :glances | :single_glances
    (liked, other) = if is_admirer { (neighbor, mate) } else { (mate, neighbor) }
    shown.flock.birds[judge].ranking.completions()
      .any(full => Preference { judge, liked, other }.holds_in(full, shown.flock))
  })
}

// Whether a story still reaches its trouble on this board, without the deductions that don't
// follow. For a guess, it has to do so however the other blanks are filled.
fn holds_up(take shown: Board, story: [Sentence]) -> Bool {
  var guesser: Int? = none, untried = List<Ranking>()
  for said in story {
    if not said.reasons.is_empty() {
      if deduced(shown, said) is some(next) { shown = next }
      continue
    }

    match (said.form, said.birds[..]) {
      (:suppose, [a, b]) => shown.flock.join(a, b)
      (:suppose_apart, [a, b]) => shown.ruled_out.push(Pair(a, b))
      (:forced, [bird, mate]) => {
        if could_get(shown, bird) != [mate] { return false }
        shown.flock.join(bird, mate)
      }
      (:stranded, [bird]) => return could_get(shown, bird).is_empty()
      (:flight, [a, b, ..]) => if not would_leave_for(shown, a, b)
          or not would_leave_for(shown, b, a) {
        return false
      }
      (:suppose_guess, [bird]) => {
        guesser = bird
        untried = write_places(edit shown, bird, said).completions()
      }
      (:puts | :first_try | :next_try, []) => {
        tried = write_places(edit shown, guesser else panic("a guess is supposed first"), said)
        untried.retain(full => full != tried)
      }
      (:glances | :glanced_at | :single_glances | :single_admired, [judge, ..]) => {
        is_single = shown.flock.partners[judge] is none
        if is_single and has_hope(shown, judge, said) { return false }
      }
      else => {}
    }
  }

  untried.is_empty()
}

// What a player has been told so far. `shown` is the board that those words describe, where the
// `pictured` birds are really single, and only stand with one of their choices for an elopement.
data Reader {
  shown: Board,
  premise: Move? = none,
  supposed: List<Pair> = [],
  pictured: List<Int> = [],
  untried: List<Ranking> = [],
  clue: Sentence? = none,
  wants: List<Preference> = [],
  musts: List<Preference> = [],
  has_seen_trouble: Bool = false,
}

// The ways to fill in the bird's ranking that meet all that the story has asked of it.
fn Reader.tastes_left(self, bird: Int) -> List<Ranking> {
  @shown.flock.birds[bird].ranking.completions().filter(full => {
    @musts.all(it => it.judge != bird or it.holds_in(full, @shown.flock))
  })
}

fn Reader.suppose(edit self, a: Int, b: Int) {
  expect @shown.flock.partners[a] is none and @shown.flock.partners[b] is none
  @shown.flock.join(a, b)
  @supposed.push(Pair(a, b))
}

// The board without the couples that are only pictured.
fn Reader.firm(self) -> Board {
  var firm = copy @shown
  for bird in @pictured { firm.flock.part(bird) }
  firm
}

// Goes on to another way of filling in the guessed ranking, which owes nothing to the last.
fn Reader.try_way(edit self, said: Sentence) {
  some(:guess(bird, _, _)) = @premise else panic("a guess is supposed first")
  @shown = @firm()
  (@pictured, @wants, @musts, @clue) = ([], [], [], none)
  tried = write_places(edit @shown, bird, said)
  _ = @untried.remove(@untried.find(tried) else panic("it's one of the ways that are left"))
}

// A story supposes one mark, and its trouble counts against that alone.
fn Reader.grant(edit self, mark: Move) {
  expect @premise is none
  @premise = mark
}

// Checks a sentence that leads up to the conclusion, and returns what the birds should act out.
fn Reader.hear(edit self, said: Sentence) -> Act {
  flock = copy @shown.flock
  expect @has_seen_trouble == (said.form == :next_try)
  @has_seen_trouble =
    said.form is :stranded | :flight | :pining | :same_dance | :no_room | :unfit_one | :unfit_some
  if not said.reasons.is_empty() {
    expect @premise is none and @supposed.is_empty()
    @shown = deduced(@shown, said) else panic("a deduction follows from its reasons")
    return :still
  }

  match (said.form, said.birds[..]) {
    (:suppose, [a, b]) => {
      @grant(:link(Pair(a, b), :couple))
      @suppose(a, b)
    }
    (:suppose_apart, [a, b]) => {
      expect could_get(@shown, a).has(b)
      @grant(:link(Pair(a, b), :ruled_out))
      @shown.ruled_out.push(Pair(a, b))
    }
    (:suppose_guess, [bird]) => {
      known = flock.birds[bird].ranking
      expect known.places[said.places[0]] is none and known.missing().has(said.dances[0])
      @grant(:guess(bird, said.places[0], said.dances[0]))
      @untried = write_places(edit @shown, bird, said).completions()
    }
    (:leaves_two, []) => {
      some(:guess(bird, _, _)) = @premise else panic("a guess is supposed first")
      expect flock.birds[bird].ranking.missing() == said.dances
    }
    (:puts | :first_try | :next_try, []) => {
      expect @untried.size == if said.form == :first_try { 2 } else { 1 }
      @try_way(said)
    }
    (:single_glances, [judge, admired, liked]) => {
      expect glances_at(@shown, judge, admired) and liked == admired
      @clue = said
      return :longing(judge, admired)
    }
    (:single_admired, [judge, admirer, other]) => {
      expect glances_at(@shown, admirer, judge) and other == admirer
      @clue = said
      return :longing(admirer, judge)
    }
    (:unfit_one | :unfit_some, [bird, ..]) => {
      clue = @clue else panic("the glance is told first")
      expect clue.birds[0] == bird and could_get(@shown, bird) == said.birds[1..]
      expect not has_hope(@shown, bird, clue)
    }
    (:forced, [bird, mate]) => {
      expect could_get(@shown, bird) == [mate]
      @suppose(bird, mate)
    }
    (:stranded, [bird]) => expect could_get(@shown, bird).is_empty()
    (:longs, [bird, other, mate]) => {
      expect flock.partners[bird] == mate and would_leave_for(@shown, bird, other)
      @wants.push(Preference { judge: bird, liked: other, other: mate })
      return :longing(bird, other)
    }
    (:left_with_one | :left_with_some, [bird, .., other]) => {
      choices = said.birds[1..said.birds.size - 1]
      expect could_get(@firm(), bird) == choices and would_leave_for(@firm(), bird, other)
      first = choices.first_where(it => could_get(@shown, other) != [it])
      @suppose(bird, first else panic("the lovers can't both be left with one bird"))
      @pictured.push(bird)
      return :longing(bird, other)
    }
    (:flight, [a, b, c, d]) => {
      expect would_leave_for(@firm(), a, b) and would_leave_for(@firm(), b, a)
      expect [a, b].filter_map(bird => flock.partners[bird]).sorted() == [c, d]
      return :eloping(a, b)
    }
    (:glances, [judge, admired, liked, other]) => {
      expect glances_at(@shown, judge, admired)
        and liked == admired
        and flock.partners[judge] == other
      @musts.push(Preference { judge, liked, other })
      return :longing(judge, admired)
    }
    (:glanced_at, [judge, admirer, liked, other]) => {
      expect glances_at(@shown, admirer, judge)
        and flock.partners[judge] == liked
        and other == admirer
      @musts.push(Preference { judge, liked, other })
      return :longing(admirer, judge)
    }
    (:leaves_one | :leaves_some, [suitor, .., wanted, judge, liked, other]) => {
      expect could_get(@shown, suitor) == said.birds[1..said.birds.size - 4]
      expect would_leave_for(@shown, suitor, wanted)
      expect judge == wanted and flock.partners[judge] == liked and other == suitor
      expect flock.birds[liked].dance != flock.birds[other].dance
      @musts.push(Preference { judge, liked, other })
      return :longing(suitor, wanted)
    }
    (:pining, []) => {
      couple = @supposed[@supposed.size - 1]
      expect glances_at(@shown, couple.low, couple.high)
        or glances_at(@shown, couple.high, couple.low)
    }
    (:same_dance, []) => {
      must = @musts[@musts.size - 1]
      expect flock.birds[must.liked].dance == flock.birds[must.other].dance
    }
    (:no_room, [bird]) => expect @tastes_left(bird).is_empty()
    else => panic("a conclusion comes last")
  }

  :still
}

// Checks a hint's last sentence, and returns the button and the moves that should go with it.
fn Reader.conclude(self, said: Sentence, real: Board, answer: Colony) -> (Text, List<Move>) {
  both = said.birds.sorted().map(name).join(" and ")

  // A liking that the bird doesn't really have can only show that a guess is wrong.
  false_wants = @wants.filter(it => not it.is_true(answer))
  expect said.form == :wrong_guess or false_wants.is_empty()
  match (said.form, said.birds[..]) {
    (:pair, [bird, mate]) => {
      expect could_get(real, bird) == [mate]
      ("Pair {both}", [:link(Pair(bird, mate), :couple)])
    }
    (:rule_out, [a, b]) => {
      expect @supposed[0] == Pair(a, b) and @has_seen_trouble
      ("Rule out {both}", [:link(Pair(a, b), :ruled_out)])
    }
    (:fill_one | :fill_some, [bird]) => {
      var moves = List<Move>()
      for at, place in said.places {
        expect Set.of(@tastes_left(bird).map(full => full.places[place]))
          == Set.of([some(said.dances[at])])
        moves.push(:guess(bird, place, said.dances[at]))
      }

      ("Write that down", moves)
    }
    (:wrong_couple, [a, b]) => {
      expect real.flock.partners[a] == b and answer.partners[a] != b
      expect @has_seen_trouble
      if @supposed.first() is some(couple) {
        expect couple == Pair(a, b)
      } else {
        expect @wants.any(it => Pair(it.judge, it.other) == Pair(a, b))
      }

      ("Part {both}", [:link(Pair(a, b), :open)])
    }
    (:wrong_cross, [a, b]) => {
      expect real.ruled_out.has(Pair(a, b)) and answer.partners[a] == b
      expect @premise == Move.link(Pair(a, b), :ruled_out) and @has_seen_trouble
      ("Give {both} a chance", [:link(Pair(a, b), :open)])
    }
    (:wrong_guess, [bird]) => {
      place = said.places[0]
      guess = real.flock.birds[bird].ranking.places[place]
      expect guess is not none and guess != answer.birds[bird].ranking.places[place]
      expect @has_seen_trouble
      if @premise is some(supposed) {
        expect supposed == :guess(bird, place, guess) and @untried.is_empty()
      } else {
        expect false_wants.any(it => it.judge == bird and it.rests_on(place, real.flock, answer))
      }

      ("Erase that guess", [:guess(bird, place, none)])
    }
    else => panic("a hint ends with a conclusion")
  }
}

fn without_mistakes(take real: Board, answer: Colony) -> Board {
  real.ruled_out.retain(pair => not answer.is_couple(pair))
  for id, bird in answer.birds {
    if real.flock.partners[id] != answer.partners[id] { real.flock.part(id) }
    for place, dance in bird.ranking.places {
      var known = copy real.flock.birds[id].ranking
      if known.places[place] != dance { known.set(place, none) }
      real.flock.set_ranking(id, known)
    }
  }

  real
}

// Returns the forms that the hint used.
fn check_hint(found: Hint, real: Board, answer: Colony) -> List<Form> {
  story = found.beats.map(beat => parse(beat.line, answer))
  last = story.size - 1

  // An argument from a supposed mark mustn't lean on the player's other mistakes.
  var reader = Reader { shown: real }
  if story.any(said => said.form is :suppose | :suppose_apart | :suppose_guess) {
    reader.shown = without_mistakes(real, answer)
  }

  // It can't do without any of its earlier deductions, and each lights every bird that it names.
  for at, said in story {
    if said.reasons.is_empty() { continue }
    expect story[last].form is :wrong_couple | :wrong_cross | :wrong_guess
    expect holds_up(reader.shown, story)
    expect not holds_up(reader.shown, story[..at] + story[at + 1..])
    named = said.birds + said.reasons.flat_map(reason => reason.birds)
    expect named.all(bird => found.beats[at].cast.has(bird))
  }

  for at, beat in found.beats[..last] {
    expect reader.hear(story[at]) == in_order(beat.act)
    expect beat.position == reader.shown
  }

  expect reader.conclude(story[last], real, answer) == (found.advice, found.moves)
  expect found.beats[last].position == real and found.beats[last].act == :still

  // The bird that a sentence is about is never dimmed.
  for at, beat in found.beats {
    if story[at].birds.first() is some(subject) { expect beat.cast.has(subject) }
  }

  (story + story.flat_map(said => said.reasons)).map(said => said.form)
}

fn in_order(act: Act) -> Act {
  if act is :eloping(a, b) { :eloping(min(a, b), max(a, b)) } else { act }
}

// Asks about each wrong mark by itself, and then follows the hints from a fresh board
// and from two half-played ones.
fn forms_heard(shore: Shore, number: Int) -> List<Form> {
  puzzle = generate.puzzle(shore, number)
  var rng = random.new(number), heard = List<Form>()
  for mark in marking.every_mistake(puzzle) {
    current = Game(puzzle.start, [mark])
    found = hints.hint(puzzle, current) else panic("one mark settles nothing")
    heard.append(check_hint(found, current.position, puzzle.answer))
  }

  for (lucky, scribbles) in [(0, 0), (0, 12), (12, 3)] {
    var current = marking.half_played(edit rng, puzzle, lucky, scribbles)
    while hints.hint(puzzle, current) is some(found) {
      heard.append(check_hint(found, current.position, puzzle.answer))
      for move in found.moves { current.play(move) }
    }

    expect current.position.flock == puzzle.answer
  }

  heard
}

// slow/every_colony.sh calls this for all the numbers that the page offers.
fn are_hints_true(shore: Shore, first: Int, count: Int) -> Bool {
  List.filled_by(count, i => first + i).all(number => not forms_heard(shore, number).is_empty())
}

expect are_hints_true(:sandbar, 990, 10)

test "every sentence of every hint is true, and every form of sentence is heard" {
  set_time_limit(120s)
  var heard = List<Form>()
  for shore in Shore.all {
    for number in 1..=25 { heard.append(forms_heard(shore, number)) }
  }

  expect Form.all.filter(form => not heard.has(form)) == []
}

// Random scribbles seldom fill a blank, so here most birds are paired and most blanks are guessed.
test "a hint's reasons lead to its conclusion, however many wrong guesses there are" (
  shore: Shore,
  number: Number,
  seed: u32,
) {
  set_time_limit(120s)
  puzzle = generate.puzzle(shore, number)
  var rng = random.new(seed)
  var current = marking.half_played(edit rng, puzzle, 60, rng.below(8))
  for bird in puzzle.answer.ids() {
    for place in 0..4 {
      for dance in rng.sample(Dance.all, 3) { current.play(:guess(bird, place, dance)) }
    }
  }

  while hints.hint(puzzle, current) is some(found) {
    _ = check_hint(found, current.position, puzzle.answer)
    for move in found.moves { current.play(move) }
  }

  expect current.position.flock == puzzle.answer
}
