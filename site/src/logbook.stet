// What the browser saves: the marks in each colony, and which colony is open.
import json { Json }
import ./game { Move }
import ./shore { Shore }

pub const last_number = 999

pub type Number = Int where 1 <= it <= last_number

pub data Visit { level: Shore, number: Number, marks: List<Move> = [], is_settled: Bool = false }

// The last visit is to the colony that's open.
pub data Logbook { visits: List<Visit> = [] }

Logbook is Json

pub fn Logbook.current(self) -> Visit { @visits.last() else Visit { level: :sandbar, number: 1 } }

pub fn Logbook.latest_number(self, level: Shore) -> Number {
  @visits.last_where(it => it.level == level)?.number else 1
}

pub fn Logbook.settled_count(self, level: Shore) -> Int {
  @visits.count(it => it.level == level and it.is_settled)
}

spec fn is_to(visit: Visit, level: Shore, number: Number) -> Bool {
  visit.level == level and visit.number == number
}

spec fn has_won(book: Logbook, level: Shore, number: Number) -> Bool {
  any visit in book.visits { is_to(visit, level, number) and visit.is_settled }
}

// Every colony but this one has the marks that it had before.
spec fn keeps_the_rest(before: Logbook, after: Logbook, level: Shore, number: Number) -> Bool {
  every visit: Visit {
    is_to(visit, level, number)
      or visit.marks.is_empty()
      or after.visits.has(visit) == before.visits.has(visit)
  }
}

pub fn Logbook.open(edit self, level: Shore, number: Number) {
  // A colony opens as it was left, or else with no marks.
  claim is_to(@current(), level, number)
  claim if any visit in old @visits { is_to(visit, level, number) } {
    (old @visits).has(@current())
  } else {
    @current().marks.is_empty()
  }

  claim keeps_the_rest(old self, self, level, number)

  // No win is lost or gained.
  claim every place: Shore {
    every colony: Number { has_won(self, place, colony) == has_won(old self, place, colony) }
  }

  earlier = copy @visits.first_where(it => it.level == level and it.number == number)
  @put(earlier else Visit { level, number })
}

// `seen` is what the player had on the screen before this change. Returns whether it was written.
pub fn Logbook.write(edit self, seen: [Move], take visit: Visit) -> Bool {
  // The only marks that ever go are ones that the player was looking at.
  claim every earlier in old @visits {
    earlier.marks.is_empty()
      or @visits.has(earlier)
      or (is_to(earlier, visit.level, visit.number) and earlier.marks == seen)
  }

  claim result == every earlier in old @visits {
    if is_to(earlier, visit.level, visit.number) { earlier.marks == seen }
  }

  claim if result { @current() == visit } else { self == old self }
  claim every it in @visits {
    if result and is_to(it, visit.level, visit.number) { it == visit }
  }

  claim keeps_the_rest(old self, self, visit.level, visit.number)

  // No win is lost, and the only one that's gained is the visit's own.
  claim every level: Shore {
    every number: Number {
      is_earned = result and visit.is_settled and is_to(visit, level, number)
      has_won(self, level, number) == (has_won(old self, level, number) or is_earned)
    }
  }

  for earlier in @visits {
    if earlier.level == visit.level and earlier.number == visit.number and earlier.marks != seen {
      return false
    }
  }

  @put(visit)
  true
}

// A colony with no marks is forgotten once the player moves on to another on its shore.
fn Logbook.put(edit self, take visit: Visit) {
  @visits.retain(
    it => it.level != visit.level or (it.number != visit.number and not it.marks.is_empty())
  )
  @visits.push(visit)
}
