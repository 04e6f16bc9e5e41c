// What the browser saves: the marks in each colony, which have been won, and which colony is open.
import json { Json }
import ./game { Move }
import ./shore { Shore }

pub const last_number = 999

pub type Number = Int where 1 <= it <= last_number

// A colony is won once it has been settled, whatever its marks are now.
pub data Visit { level: Shore, number: Number, marks: List<Move> = [], is_won: Bool = false }

Visit is Json { is_won as "is_settled" }

// The last visit is to the colony that's open. If the save was damaged, `unread` has its text.
pub data Logbook { visits: List<Visit> = [], unread: Text? = none }

Logbook is Json { skip unread }

pub fn Logbook.current(self) -> Visit { @visits.last() else Visit { level: :sandbar, number: 1 } }

pub fn Logbook.latest_number(self, level: Shore) -> Number {
  @visits.last_where(it => it.level == level)?.number else 1
}

pub fn Logbook.win_count(self, level: Shore) -> Int {
  @visits.count(it => it.level == level and it.is_won)
}

spec fn is_to(visit: Visit, level: Shore, number: Number) -> Bool {
  visit.level == level and visit.number == number
}

spec fn has_won(book: Logbook, level: Shore, number: Number) -> Bool {
  any visit in book.visits { is_to(visit, level, number) and visit.is_won }
}

// Every colony but this one has the marks that it had before.
spec fn keeps_the_rest(before: Logbook, after: Logbook, level: Shore, number: Number) -> Bool {
  every visit: Visit {
    is_to(visit, level, number)
      or visit.marks.is_empty()
      or after.visits.has(visit) == before.visits.has(visit)
  }
}

pub fn Logbook.open(edit self, level: Shore, number: Number) {
  // A colony opens as it was left, or else with no marks.
  claim is_to(@current(), level, number)
  claim if any visit in old @visits { is_to(visit, level, number) } {
    any visit in old @visits {
      is_to(visit, level, number) and visit.marks == @current().marks
    }
  } else {
    @current().marks.is_empty()
  }

  claim keeps_the_rest(old self, self, level, number)

  // No win is lost or gained.
  claim every place: Shore {
    every colony: Number {
      has_won(self, place, colony) == has_won(old self, place, colony)
    }
  }

  earlier = copy @visits.first_where(it => it.level == level and it.number == number)
  @put(earlier else Visit { level, number })
}

// `seen` is what the player had on the screen before this change. Returns whether it was written.
pub fn Logbook.write(edit self, seen: [Move], take visit: Visit) -> Bool {
  // The only marks that ever go are ones that the player was looking at.
  claim every earlier in old @visits {
    earlier.marks.is_empty()
      or @visits.has(earlier)
      or (is_to(earlier, visit.level, visit.number) and earlier.marks == seen)
  }

  claim result == every earlier in old @visits {
    if is_to(earlier, visit.level, visit.number) { earlier.marks == seen }
  }

  claim if result {
    is_to(@current(), visit.level, visit.number) and @current().marks == visit.marks
  } else {
    self == old self
  }

  // The colony is listed once, so its win is counted once.
  claim if result {
    @visits.count(it => is_to(it, visit.level, visit.number)) == 1
  }

  claim keeps_the_rest(old self, self, visit.level, visit.number)

  // No win is lost, and the only one that's gained is the visit's own.
  claim every level: Shore {
    every number: Number {
      is_earned = result and visit.is_won and is_to(visit, level, number)
      has_won(self, level, number) == (has_won(old self, level, number) or is_earned)
    }
  }

  for earlier in @visits {
    if earlier.level == visit.level and earlier.number == visit.number and earlier.marks != seen {
      return false
    }
  }

  @put(visit)
  true
}

// A colony with no marks and no win is forgotten once the player moves on to another on its shore.
fn Logbook.put(edit self, take visit: Visit) {
  if @visits.any(it => it.level == visit.level and it.number == visit.number and it.is_won) {
    visit.is_won = true
  }

  @visits.retain(it => {
    it.level != visit.level
      or (it.number != visit.number and (it.is_won or not it.marks.is_empty()))
  })

  @visits.push(visit)
}
