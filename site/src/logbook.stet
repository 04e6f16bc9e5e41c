// What the browser saves: each colony's marks, win and star, and which colony is open.
import json { Json }
import ./game { Move }
import ./shore { Shore }

pub const last_number = 999

pub type Number = Int where 1 <= it <= last_number

// Whichever comes first decides a colony's star for good: a win earns it, and help loses it.
pub type Star = to_be_had | gone | earned

// A colony is won once it has been settled, whatever its marks are now. One whose star is missing
// from the save counts as helped. The star is saved ahead of the marks, so that damage to them
// can't hide it.
pub data Visit {
  shore: Shore,
  number: Number,
  star: Star = :gone,
  marks: List<Move> = [],
  is_won: Bool = false,
}

// Saves and files keep the first version's names. It called a shore a level, and only saved whether
// the board was settled at the moment. Reading that as a win gives its settled colonies a heart.
pub Visit is Json {
  shore as "level"
  is_won as "is_settled"
  version = 2

  fn upgrade(take old: VisitV1) -> Visit {
    VisitV1 { shore, number, marks, is_won } = take old
    star: Star = if is_won or not marks.is_empty() { :gone } else { :to_be_had }
    Visit { shore, number, star, marks, is_won }
  }
}

// A visit from before there were stars, which doesn't say whether the player had help.
data VisitV1 { shore: Shore, number: Number, marks: List<Move> = [], is_won: Bool = false }

pub VisitV1 is Json {
  shore as "level"
  is_won as "is_settled"
}

fn Visit.is_for(self, shore: Shore, number: Number) -> Bool {
  @shore == shore and @number == number
}

// Which colony this is to, as a key.
pub fn Visit.colony(self) -> (Shore, Number) { (@shore, @number) }

// Adds the win, star or help of another visit to the same colony. A star that's earned in either is
// earned, and otherwise it's gone if either has had help.
pub fn Visit.credit(edit self, other: Visit) {
  if other.is_won { @is_won = true }
  if other.star == :earned or @star == :to_be_had { @star = other.star }
}

// The last visit is to the colony that's open. If the save was damaged, `unread` has its text.
pub data Logbook { visits: List<Visit> = [], unread: Text? = none }

Logbook is Json {
  skip unread
  is_saved = true
}

pub fn Logbook.current(self) -> Visit { @visits.last() else Visit { shore: :sandbar, number: 1 } }

pub fn Logbook.latest_number(self, shore: Shore) -> Number {
  @visits.last_where(it => it.shore == shore)?.number else 1
}

pub fn Logbook.win_count(self, shore: Shore) -> Int {
  @visits.count(it => it.shore == shore and it.is_won)
}

pub fn Logbook.star_count(self, shore: Shore) -> Int {
  @visits.count(it => it.shore == shore and it.star == :earned)
}

pub fn Logbook.star(self, shore: Shore, number: Number) -> Star {
  claim result == star_of(self, shore, number)

  @credited(Visit { shore, number, star: :to_be_had }).star
}

// The spec functions repeat what the code works out, so that one slip can't change both.
spec fn is_to(visit: Visit, shore: Shore, number: Number) -> Bool {
  visit.shore == shore and visit.number == number
}

// The counts of hearts and stars rely on this, and so does a move.
pub spec fn lists_each_once(visits: [Visit]) -> Bool {
  visits.all_distinct(it => (it.shore, it.number))
}

pub fn repeats_a_colony(visits: [Visit]) -> Bool {
  claim result == not lists_each_once(visits)

  var colonies = Set<(Shore, Number)>()
  for at, visit in visits {
    invariant every colony: (Shore, Number) {
      colonies.has(colony)
        == any earlier in 0..at { (visits[earlier].shore, visits[earlier].number) == colony }
    }

    if colonies.has(visit.colony()) { return true }
    colonies.add(visit.colony())
  }

  false
}

spec fn has_won(book: Logbook, shore: Shore, number: Number) -> Bool {
  any visit in book.visits { is_to(visit, shore, number) and visit.is_won }
}

spec fn star_of(book: Logbook, shore: Shore, number: Number) -> Star {
  if any visit in book.visits { is_to(visit, shore, number) and visit.star == :earned } {
    :earned
  } else if any visit in book.visits { is_to(visit, shore, number) and visit.star == :gone } {
    :gone
  } else {
    :to_be_had
  }
}

// This colony's star goes to `fate` if it was still to be had, and no other star changes.
spec fn decides(before: Logbook, after: Logbook, shore: Shore, number: Number, fate: Star) -> Bool {
  every any_shore: Shore {
    every any_number: Number {
      was = star_of(before, any_shore, any_number)
      is_decided = any_shore == shore and any_number == number and was == :to_be_had
      star_of(after, any_shore, any_number) == (if is_decided { fate } else { was })
    }
  }
}

// Every colony but this one has the marks that it had before.
spec fn keeps_the_rest(before: Logbook, after: Logbook, shore: Shore, number: Number) -> Bool {
  every visit: Visit {
    is_to(visit, shore, number)
      or visit.marks.is_empty()
      or after.visits.has(visit) == before.visits.has(visit)
  }
}

// The colony opens as it was left, or else with no marks. No win is lost or gained.
spec fn is_opened(before: Logbook, after: Logbook, shore: Shore, number: Number) -> Bool {
  has_its_marks = if any visit in before.visits { is_to(visit, shore, number) } {
    any visit in before.visits {
      is_to(visit, shore, number) and visit.marks == after.current().marks
    }
  } else {
    after.current().marks.is_empty()
  }

  is_to(after.current(), shore, number)
    and has_its_marks
    and keeps_the_rest(before, after, shore, number)
    and every any_shore: Shore {
      every any_number: Number {
        has_won(after, any_shore, any_number) == has_won(before, any_shore, any_number)
      }
    }
}

pub fn Logbook.open(edit self, shore: Shore, number: Number) {
  claim is_opened(old self, self, shore, number)
  claim decides(old self, self, shore, number, :to_be_had)
  claim if lists_each_once(old @visits) { lists_each_once(@visits) }

  @reopen(shore, number, :to_be_had)
}

// Opens a colony that's about to have a nudge or a hint.
pub fn Logbook.note_help(edit self, shore: Shore, number: Number) {
  claim decides(old self, self, shore, number, :gone)
  claim is_opened(old self, self, shore, number)
  claim if lists_each_once(old @visits) { lists_each_once(@visits) }

  @reopen(shore, number, :gone)
}

// The colony keeps its marks, and `star` is joined with the one that it has.
fn Logbook.reopen(edit self, shore: Shore, number: Number, star: Star) {
  earlier = copy @visits.first_where(it => it.is_for(shore, number))
  @put(Visit { ..earlier else Visit { shore, number }, star })
}

// `seen` is what the player had on the screen before this change. Returns whether it was written.
// The visit's own star doesn't count, since the caller may not have heard of another tab's help.
pub fn Logbook.write(edit self, seen: [Move], take visit: Visit) -> Bool {
  // The only marks that ever go are ones that the player was looking at.
  claim every earlier in old @visits {
    earlier.marks.is_empty()
      or @visits.has(earlier)
      or (is_to(earlier, visit.shore, visit.number) and earlier.marks == seen)
  }

  claim result == every earlier in old @visits {
    if is_to(earlier, visit.shore, visit.number) { earlier.marks == seen }
  }

  claim if result {
    is_to(@current(), visit.shore, visit.number) and @current().marks == visit.marks
  } else {
    self == old self
  }

  // The open colony can always be played, from the marks that it shows.
  claim if lists_each_once(old @visits) and is_to(old @current(), visit.shore, visit.number) {
    result or seen != old @current().marks
  }

  // The colony is listed once, so its win is counted once.
  claim if result {
    @visits.count(it => is_to(it, visit.shore, visit.number)) == 1
  }

  claim if lists_each_once(old @visits) { lists_each_once(@visits) }
  claim keeps_the_rest(old self, self, visit.shore, visit.number)

  // No win is lost, and the only one that's gained is the visit's own.
  claim every shore: Shore {
    every number: Number {
      is_earned = result and visit.is_won and is_to(visit, shore, number)
      has_won(self, shore, number) == (has_won(old self, shore, number) or is_earned)
    }
  }

  claim decides(
    old self,
    self,
    visit.shore,
    visit.number,
    if result and visit.is_won { :earned } else { :to_be_had },
  )

  for earlier in @visits {
    if earlier.is_for(visit.shore, visit.number) and earlier.marks != seen { return false }
  }

  star = @star(visit.shore, visit.number)
  @put(Visit { ..visit, star: if star == :to_be_had and visit.is_won { :earned } else { star } })
  true
}

// Each colony that has marks in `other` has the same ones in `book`.
spec fn has_the_marks(book: Logbook, other: Logbook) -> Bool {
  every visit in other.visits {
    visit.marks.is_empty() or any it in book.visits {
      is_to(it, visit.shore, visit.number) and it.marks == visit.marks
    }
  }
}

// Takes in a file that's being loaded, or the save that a tab is catching up with. The marks and
// the open colony become the incoming logbook's. Nothing that a player does takes away a win or a
// star, or makes the page forget help, so those are kept from both.
pub fn Logbook.joined_with(self, incoming: Logbook) -> Logbook {
  claim is_to(result.current(), incoming.current().shore, incoming.current().number)
  claim result.current().marks == incoming.current().marks
  claim has_the_marks(result, incoming) and has_the_marks(incoming, result)
  claim if lists_each_once(@visits) and lists_each_once(incoming.visits) {
    lists_each_once(result.visits)
  }

  claim every shore: Shore {
    every number: Number {
      has_won(result, shore, number)
        == (has_won(self, shore, number) or has_won(incoming, shore, number))
    }
  }

  // No star is lost or made up, and this is no way to earn one after help.
  claim every shore: Shore {
    every number: Number {
      (own, theirs) = (star_of(self, shore, number), star_of(incoming, shore, number))
      star = star_of(result, shore, number)
      (star == :earned) == (own == :earned or theirs == :earned)
        and (star == :to_be_had) == (own == :to_be_had and theirs == :to_be_had)
    }
  }

  listed = if incoming.visits.is_empty() {
    [Visit { shore: :sandbar, number: 1, star: :to_be_had }]
  } else {
    incoming.visits
  }

  var visits = List<Visit>()
  for at, own in @visits {
    invariant every it in visits {
      any earlier in @visits { it == Visit { ..earlier, marks: [] } }
    }

    invariant every earlier in @visits[..at] {
      (not earlier.is_won and earlier.star == :to_be_had)
        or (any it in listed { is_to(it, earlier.shore, earlier.number) })
        or visits.has(Visit { ..earlier, marks: [] })
    }

    if not own.is_won and own.star == :to_be_had { continue }
    if listed.any(it => it.is_for(own.shore, own.number)) { continue }
    visits.push(Visit { ..own, marks: [] })
  }

  visits.append(listed.map(visit => @credited(visit)))

  Logbook { visits }
}

// The visit, with this logbook's win, star or help for its colony too.
fn Logbook.credited(self, visit: Visit) -> Visit {
  spec own_star = star_of(self, visit.shore, visit.number)
  claim is_to(result, visit.shore, visit.number) and result.marks == visit.marks
  claim result.is_won == (visit.is_won or has_won(self, visit.shore, visit.number))
  claim (result.star == :earned) == (visit.star == :earned or own_star == :earned)
  claim (result.star == :to_be_had) == (visit.star == :to_be_had and own_star == :to_be_had)

  var credited = copy visit
  for own in @visits {
    if not own.is_for(visit.shore, visit.number) { continue }
    credited.credit(own)

    // There's nothing more to gain, and a large logbook is slow to go through for each colony.
    if credited.is_won and credited.star == :earned { break }
  }

  credited
}

// Makes this the open colony's visit. A colony with no marks, win or help is forgotten once the
// player moves on to another on its shore.
fn Logbook.put(edit self, visit: Visit) {
  latest = @credited(visit)
  @visits.retain(it => {
    is_worth_keeping = it.is_won or it.star != :to_be_had or not it.marks.is_empty()
    not it.is_for(visit.shore, visit.number) and (it.shore != visit.shore or is_worth_keeping)
  })

  @visits.push(latest)
}
