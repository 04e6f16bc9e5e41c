// Turns the solver's reasoning into scenes: sentences, each with a board for the birds to act on.
import ./argument { Argument, DeadEnd }
import ./board { Board }
import ./colony { Colony, Pair }
import ./demands { Demand }
import ./game { Link, Move }
import ./ranking { Place }
import ./refute { Elopement, Outcome, Refutation }
import ./rules { Glance }
import ./solver { Step }
import ./words { both, name }

pub type Act = still | longing(bird: Int, other: Int) | eloping(bird: Int, lover: Int)

// The birds in the cast are lit, and the rest are dimmed.
pub type Beat {
  pub readonly line: Text,
  pub readonly position: Board,
  pub readonly cast: List<Int>,
  pub readonly act: Act = :still,
}
  // Two birds never fly off unless the board that's on show would flag them.
  claim if @act is :eloping(bird, lover) { rules.would_elope(@position.flock, bird, lover) }

pub fn still(line: Str, position: Board, cast: [Int]) -> Beat { Beat { line, position, cast } }

// Acts out an elopement that's on the board already.
pub fn elopement(position: Board, bird: Int, lover: Int) -> List<Beat> {
  require rules.would_elope(position.flock, bird, lover)

  [longing(position, bird, lover), longing(position, lover, bird), flight(position, bird, lover)]
}

pub fn argument(take position: Board, mark: Move, found: Argument) -> List<Beat> {
  claim not result.is_empty()

  var beats = List<Beat>()
  for step in found.earlier {
    (line, cast) = deduction(position, step)
    solver.apply(edit position, step)
    beats.push(still(line, position, cast))
  }

  first = found.dead_ends[0]
  beats + match mark {
    :link(pair, link) => linking(first.position, pair, link, first.outcome)
    :guess(bird, place, _) => guessing(position, bird, place, found.dead_ends)
  }
}

// Says in one line what follows and why, and returns that with the birds that have a part in it.
fn deduction(position: Board, step: Step) -> (Text, List<Int>) {
  match step {
    :pair(forced) => (
      "{both(forced.pair())} must be a couple, since {name(forced.bird)} has nobody else left.",
      [forced.bird, forced.mate],
    )
    :fill(bird, filled, needs) => {
      known = position.flock.birds[bird].ranking
      (reason, cast) = unmet(position, bird, needs)
      ("{words.finding(bird, known, filled)}, since otherwise {reason}.", cast)
    }
    :rule_out(found) => {
      pair = found.supposed
      (reason, cast) = immediate_trouble(position, found)
      ("{both(pair)} can’t be a couple, since {reason}.", cast + [pair.low, pair.high])
    }
  }
}

// Says what a couple would cause at once, and returns that with the birds that have a part in it.
fn immediate_trouble(take position: Board, found: Refutation) -> (Text, List<Int>) {
  position.flock.join(found.supposed.low, found.supposed.high)
  match found.outcome.trouble {
    :elopement(it) => ("{both(Pair(it.bird, it.lover))} would elope", [it.bird, it.lover])
    :broken_glance(bird) => unmet(position, bird, demands.from_glances(position, bird))
    :stranded(bird) => ("{name(bird)} would have nobody left", [bird])
    :hopeless_glance(_, _) => panic("neither bird of a couple is single")
  }
}

// What would go wrong if the bird's ranking didn't meet these demands.
fn unmet(position: Board, bird: Int, all_needs: [Demand]) -> (Text, List<Int>) {
  needs = demands.essential(position.flock.birds[bird].ranking, all_needs)
  troubles = needs.map(need => match need.cause {
    :glances_at => "{name(bird)}’s glance at {name(need.neighbor)} wouldn’t fit"
    :glanced_at_by => "{name(need.neighbor)}’s glance at {name(bird)} wouldn’t fit"
    :wanted_by => "{both(Pair(bird, need.neighbor))} would elope"
  })

  (troubles.join(", or "), needs.map(need => need.neighbor) + [bird, mate_of(position.flock, bird)])
}

pub fn refutation(take position: Board, found: Refutation) -> List<Beat> {
  claim not result.is_empty()

  pair = found.supposed
  position.flock.join(pair.low, pair.high)
  linking(position, pair, :couple, found.outcome)
}

// The board has the couple or the cross on it.
fn linking(position: Board, pair: Pair, link: Link, found: Outcome) -> List<Beat> {
  state = if link == :couple { "are a couple" } else { "stay apart" }
  supposing("Suppose that {both(pair)} {state}.", position, [pair.low, pair.high], found)
}

// Supposes the guess, and then tries each way to fill in the bird's other blanks.
fn guessing(take position: Board, bird: Int, place: Place, ways: [DeadEnd]) -> List<Beat> {
  claim not result.is_empty()

  known = position.flock.birds[bird].ranking
  var guessed = copy known
  guessed.set(place, ways[0].position.flock.birds[bird].ranking.places[place])
  position.flock.set_ranking(bird, guessed)
  premise = "Suppose that {name(bird)} ranks {words.placings(known, guessed)}."
  var beats: List<Beat> = [still(premise, position, [bird])]
  if ways.size > 1 {
    dances = guessed.missing().map(dance => "the {dance.label}").join(" and ")
    beats.push(still("That leaves {dances} for the other blanks.", position, [bird]))
  }

  for at, way in ways {
    lead = if ways.size == 1 { "That puts" } else if at == 0 { "First try" } else { "Now try" }
    line = "{lead} {words.placings(guessed, way.position.flock.birds[bird].ranking)}."
    beats.append(supposing(line, way.position, [bird], way.outcome))
  }

  beats
}

// Opens with a line about what's supposed on this board, and follows that to its trouble.
fn supposing(line: Str, take position: Board, take cast: List<Int>, found: Outcome) -> List<Beat> {
  claim not result.is_empty()

  var beats: List<Beat> = [still(line, position, cast)]
  for forced in found.forced {
    position.flock.join(forced.bird, forced.mate)
    cast.extend([forced.bird, forced.mate])
    beats.push(
      still("Then {name(forced.bird)} has nobody left but {name(forced.mate)}.", position, cast)
    )
  }

  beats.append(match found.trouble {
    :elopement(lovers) => foreseen_elopement(position, lovers)
    :broken_glance(bird) => broken_glance(position, bird)
    :stranded(bird) => [still("Then {name(bird)} has nobody left at all.", position, cast + [bird])]
    :hopeless_glance(bird, glance) => hopeless_glance(position, bird, glance)
  })

  beats
}

fn foreseen_elopement(position: Board, found: Elopement) -> List<Beat> {
  (bird, lover) = (found.bird, found.lover)
  var opening = copy position
  opening.flock.join(bird, mate_of(found.flock, bird))
  paired = Board { ..position, flock: found.flock }
  var wish = longing(opening, bird, lover), answer = longing(paired, lover, bird)
  if position.flock.partners[bird] is none {
    wish.line = discontent(found.flock, bird, position.options(bird), lover)
  }

  if position.flock.partners[lover] is none {
    answer.line = discontent(found.flock, lover, found.choices, bird)
  }

  [wish, answer, flight(paired, bird, lover)]
}

fn discontent(flock: Colony, single: Int, choices: [Int], other: Int) -> Text {
  "{left_with(flock, single, choices)}, but would rather have {dance_of(flock, other)}."
}

fn left_with(flock: Colony, single: Int, choices: [Int]) -> Text {
  "{name(single)} is left with {choices.map(choice => dance_of(flock, choice)).join(" or ")}"
}

fn longing(position: Board, bird: Int, other: Int) -> Beat {
  flock = position.flock
  (away, home) = (dance_of(flock, other), dance_of(flock, mate_of(flock, bird)))
  line = "{name(bird)} would rather have {away} than {home}."
  Beat { line, position, cast: with_mates(flock, bird, other), act: :longing(bird, other) }
}

fn flight(position: Board, bird: Int, lover: Int) -> Beat {
  require rules.would_elope(position.flock, bird, lover)

  flock = position.flock
  jilted = Pair(mate_of(flock, bird), mate_of(flock, lover))
  line = "So {both(Pair(bird, lover))} elope, and leave {both(jilted)} behind."
  Beat { line, position, cast: with_mates(flock, bird, lover), act: :eloping(bird, lover) }
}

fn broken_glance(position: Board, bird: Int) -> List<Beat> {
  mate = mate_of(position.flock, bird)
  all_needs = demands.from_glances(position, bird)
  if all_needs.any(need => need.neighbor == mate) {
    return [
      still("But a glance passes between them, and no bird pines for its own partner.", position, [
        bird,
        mate,
      ]),
    ]
  }

  needs = demands.essential(position.flock.birds[bird].ranking, all_needs)
  snag = if needs.any(need => need.liked == need.other) {
    "But those are the same dance."
  } else {
    "But {name(bird)}’s ranking has no room for that."
  }

  needs.map(need => demand(position, bird, need)) + [still(snag, position, [bird, mate])]
}

fn hopeless_glance(position: Board, bird: Int, glance: Glance) -> List<Beat> {
  other = if bird == glance.admirer { glance.admired } else { glance.admirer }
  (me, neighbor, away) = (name(bird), name(other), dance_of(position.flock, other))
  line = if bird == glance.admirer {
    "{me} glances at {neighbor}, and so must rank {away} above a partner’s dance."
  } else {
    "{me} doesn’t return {neighbor}’s glance, and so must rank a partner’s dance above {away}."
  }

  choices = position.options(bird)
  snag = "But {left_with(position.flock, bird, choices)}, so that glance can’t fit."
  [
    Beat { line, position, cast: [bird, other], act: :longing(glance.admirer, glance.admired) },
    still(snag, position, choices + [bird, other]),
  ]
}

pub fn demand(position: Board, bird: Int, need: Demand) -> Beat {
  flock = position.flock
  (me, neighbor) = (name(bird), name(need.neighbor))
  (away, home) = (dance_of(flock, need.neighbor), dance_of(flock, mate_of(flock, bird)))
  line = match need.cause {
    :glances_at => "{me} glances at {neighbor}, and so must rank {away} above {home}."
    :glanced_at_by =>
      "{me} doesn’t return {neighbor}’s glance, and so must rank {home} above {away}."
    :wanted_by => {
      rivals = position.options(need.neighbor).map(name).join(" or ")
      "{neighbor} would leave {rivals} for {me}. They’d elope, unless {me} ranks {home} above {away}."
    }
  }

  act: Act = if need.cause == :glances_at {
    :longing(bird, need.neighbor)
  } else {
    :longing(need.neighbor, bird)
  }

  Beat { line, position, cast: with_mates(flock, bird, need.neighbor), act }
}

fn dance_of(flock: Colony, bird: Int) -> Text { "{name(bird)}’s {flock.birds[bird].dance.label}" }

fn mate_of(flock: Colony, bird: Int) -> Int {
  flock.partners[bird] else panic("only a bird with a partner can be tempted")
}

fn with_mates(flock: Colony, a: Int, b: Int) -> List<Int> {
  [a, b].filter_map(bird => flock.partners[bird]) + [a, b]
}
