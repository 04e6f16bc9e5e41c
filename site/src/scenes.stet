// Turns the solver's reasoning into scenes: sentences, each with a board for the birds to act on.
import ./argument { Argument }
import ./board { Board }
import ./colony { Colony, Pair }
import ./demands { Demand }
import ./game { Move }
import ./refute { Elopement, Outcome, Refutation }
import ./rules
import ./solver { Step }
import ./words { both, name }

pub type Act = still | longing(bird: Int, other: Int) | eloping(bird: Int, lover: Int)

// The birds in the cast are lit, and the rest are dimmed.
pub type Beat {
  pub readonly line: Text,
  pub readonly position: Board,
  pub readonly cast: List<Int>,
  pub readonly act: Act = :still,
}
  // Two birds never fly off unless the board that's on show would flag them.
  claim if @act is :eloping(bird, lover) { rules.would_elope(@position.flock, bird, lover) }

pub fn still(line: Str, position: Board, cast: [Int]) -> Beat { Beat { line, position, cast } }

// Acts out an elopement that's on the board already.
pub fn elopement(position: Board, bird: Int, lover: Int) -> List<Beat> {
  require rules.would_elope(position.flock, bird, lover)

  [longing(position, bird, lover), longing(position, lover, bird), flight(position, bird, lover)]
}

pub fn argument(take position: Board, mark: Move, found: Argument) -> List<Beat> {
  claim not result.is_empty()

  var beats = List<Beat>()
  for step in found.earlier {
    (line, cast) = deduction(position, step)
    solver.apply(edit position, step)
    beats.push(still(line, position, cast))
  }

  :link(pair, link) = mark else panic("a guess has no story")
  beats
    + if link == :couple {
      together(position, pair, found.outcome)
    } else {
      apart(position, pair, found.outcome)
    }
}

// Says in one line what follows and why, and returns that with the birds that have a part in it.
fn deduction(position: Board, step: Step) -> (Text, List<Int>) {
  match step {
    :pair(forced) => (
      "{both(forced.pair())} must be a couple, since {name(forced.bird)} has nobody else left.",
      [forced.bird, forced.mate],
    )
    :fill(bird, filled, needs) => {
      known = position.flock.birds[bird].ranking
      (reason, cast) = unmet(position, bird, needs)
      ("{words.finding(bird, known, filled)}, since otherwise {reason}.", cast)
    }
    :rule_out(found) => {
      pair = found.supposed
      (reason, cast) = outcome(position, found)
      ("{both(pair)} can’t be a couple, since {reason}.", cast + [pair.low, pair.high])
    }
  }
}

// The trouble that a couple would cause at once.
fn outcome(take position: Board, found: Refutation) -> (Text, List<Int>) {
  position.flock.join(found.supposed.low, found.supposed.high)
  match found.trouble {
    :elopement(it) => ("{both(Pair(it.bird, it.lover))} would elope", [it.bird, it.lover])
    :broken_glance(bird) => unmet(position, bird, demands.from_glances(position, bird))
    :stranded(bird) => ("{name(bird)} would have nobody left", [bird])
  }
}

// What would go wrong if the bird's ranking didn't meet these demands.
fn unmet(position: Board, bird: Int, all_needs: [Demand]) -> (Text, List<Int>) {
  needs = demands.essential(position.flock.birds[bird].ranking, all_needs)
  troubles = needs.map(need => match need.cause {
    :glances_at => "{name(bird)}’s glance at {name(need.neighbor)} wouldn’t fit"
    :glanced_at_by => "{name(need.neighbor)}’s glance at {name(bird)} wouldn’t fit"
    :wanted_by => "{both(Pair(bird, need.neighbor))} would elope"
  })

  (troubles.join(", or "), needs.map(need => need.neighbor) + [bird, mate_of(position.flock, bird)])
}

pub fn refutation(position: Board, found: Refutation) -> List<Beat> {
  claim not result.is_empty()

  together(position, found.supposed, Outcome { forced: found.forced, trouble: found.trouble })
}

fn together(take position: Board, pair: Pair, found: Outcome) -> List<Beat> {
  position.flock.join(pair.low, pair.high)
  supposing("Suppose that {both(pair)} are a couple.", position, [pair.low, pair.high], found)
}

fn apart(take position: Board, pair: Pair, found: Outcome) -> List<Beat> {
  position.ruled_out.push(pair)
  supposing("Suppose that {both(pair)} stay apart.", position, [pair.low, pair.high], found)
}

// Opens with a line about what's supposed on this board, and follows that to its trouble.
fn supposing(line: Str, take position: Board, take cast: List<Int>, found: Outcome) -> List<Beat> {
  claim not result.is_empty()

  var beats: List<Beat> = [still(line, position, cast)]
  for forced in found.forced {
    position.flock.join(forced.bird, forced.mate)
    cast.extend([forced.bird, forced.mate])
    beats.push(
      still("Then {name(forced.bird)} has nobody left but {name(forced.mate)}.", position, cast)
    )
  }

  beats.append(match found.trouble {
    :elopement(lovers) => foreseen_elopement(position, lovers)
    :broken_glance(bird) => broken_glance(position, bird)
    :stranded(bird) => [still("Then {name(bird)} has nobody left at all.", position, cast + [bird])]
  })

  beats
}

fn foreseen_elopement(position: Board, found: Elopement) -> List<Beat> {
  (bird, lover) = (found.bird, found.lover)
  paired = Board { ..position, flock: found.flock }
  var answer = longing(paired, lover, bird)
  if position.flock.partners[lover] is none {
    choices = found.choices.map(choice => dance_of(found.flock, choice)).join(" or ")
    answer.line =
      "{name(lover)} is left with {choices}, but would rather have {dance_of(found.flock, bird)}."
  }

  [longing(position, bird, lover), answer, flight(paired, bird, lover)]
}

fn longing(position: Board, bird: Int, other: Int) -> Beat {
  flock = position.flock
  (away, home) = (dance_of(flock, other), dance_of(flock, mate_of(flock, bird)))
  line = "{name(bird)} would rather have {away} than {home}."
  Beat { line, position, cast: with_mates(flock, bird, other), act: :longing(bird, other) }
}

fn flight(position: Board, bird: Int, lover: Int) -> Beat {
  require rules.would_elope(position.flock, bird, lover)

  flock = position.flock
  jilted = Pair(mate_of(flock, bird), mate_of(flock, lover))
  line = "So {both(Pair(bird, lover))} elope, and leave {both(jilted)} behind."
  Beat { line, position, cast: with_mates(flock, bird, lover), act: :eloping(bird, lover) }
}

fn broken_glance(position: Board, bird: Int) -> List<Beat> {
  mate = mate_of(position.flock, bird)
  all_needs = demands.from_glances(position, bird)
  if all_needs.any(need => need.neighbor == mate) {
    return [
      still("But a glance passes between them, and no bird pines for its own partner.", position, [
        bird,
        mate,
      ]),
    ]
  }

  needs = demands.essential(position.flock.birds[bird].ranking, all_needs)
  snag = if needs.any(need => need.liked == need.other) {
    "But those are the same dance."
  } else {
    "But {name(bird)}’s ranking has no room for that."
  }

  needs.map(need => demand(position, bird, need)) + [still(snag, position, [bird, mate])]
}

pub fn demand(position: Board, bird: Int, need: Demand) -> Beat {
  flock = position.flock
  (me, neighbor) = (name(bird), name(need.neighbor))
  (away, home) = (dance_of(flock, need.neighbor), dance_of(flock, mate_of(flock, bird)))
  line = match need.cause {
    :glances_at => "{me} glances at {neighbor}, and so must rank {away} above {home}."
    :glanced_at_by =>
      "{me} doesn’t return {neighbor}’s glance, and so must rank {home} above {away}."
    :wanted_by => {
      rivals = position.options(need.neighbor).map(name).join(" or ")
      "{neighbor} would leave {rivals} for {me}. They’d elope, unless {me} ranks {home} above {away}."
    }
  }

  act: Act = if need.cause == :glances_at {
    :longing(bird, need.neighbor)
  } else {
    :longing(need.neighbor, bird)
  }

  Beat { line, position, cast: with_mates(flock, bird, need.neighbor), act }
}

fn dance_of(flock: Colony, bird: Int) -> Text { "{name(bird)}’s {flock.birds[bird].dance.label}" }

fn mate_of(flock: Colony, bird: Int) -> Int {
  flock.partners[bird] else panic("only a bird with a partner can be tempted")
}

fn with_mates(flock: Colony, a: Int, b: Int) -> List<Int> {
  [a, b].filter_map(bird => flock.partners[bird]) + [a, b]
}
