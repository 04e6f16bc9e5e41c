// What the browser saves: the marks in each colony, and which colony is open.
import json { Json }
import ./game { Move }
import ./shore { Shore }

pub const last_number = 999

pub type Number = Int where 1 <= it <= last_number

pub data Visit { level: Shore, number: Number, marks: List<Move> = [], is_settled: Bool = false }

// The last visit is to the colony that's open.
pub data Logbook { visits: List<Visit> = [] }

Logbook is Json

pub fn Logbook.current(self) -> Visit { @visits.last() else Visit { level: :sandbar, number: 1 } }

pub fn Logbook.latest_number(self, level: Shore) -> Number {
  @visits.last_where(it => it.level == level)?.number else 1
}

pub fn Logbook.settled_count(self, level: Shore) -> Int {
  @visits.count(it => it.level == level and it.is_settled)
}

pub fn Logbook.open(edit self, level: Shore, number: Number) {
  earlier = copy @visits.first_where(it => it.level == level and it.number == number)
  @write(earlier else Visit { level, number })
}

// A colony with no marks is forgotten once the player moves on to another on its shore.
pub fn Logbook.write(edit self, take visit: Visit) {
  @visits.retain(
    it => it.level != visit.level or (it.number != visit.number and not it.marks.is_empty())
  )
  @visits.push(visit)
}
