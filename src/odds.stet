// The chances that are published to a class.
import big { Nat }
import ./eating { Timeline }
import ./fraction { Fraction }
import ./naturals { minus }
import ./roster { Roster }

// Every chance is a whole number of tickets, out of `total_tickets()`.
pub type Odds { pub readonly roster: Roster, timeline: Timeline }
  claim @timeline.follows_method(@roster)

// What `total_tickets` and `tickets` return, for claims to use.
pub spec fn Odds.total(self) -> Int { @timeline.ticks.value() }

pub spec fn Odds.owed(self, student: Int, project: Int) -> Int {
  claim result >= 0

  if @roster.students.get(student) is some(found) {
    eating.share(found.ranking, @timeline.closes, project)
  } else {
    0
  }
}

pub fn Odds.new(take roster: Roster) -> Odds {
  claim identical(result.roster, old roster)

  timeline = eating.eat(roster)
  Odds { roster, timeline }
}

pub fn Odds.total_tickets(self) -> Nat {
  claim result.value() == @total() > 0

  @timeline.ticks
}

// Returns how many of the tickets put the student in the project.
pub fn Odds.tickets(self, student: Size, project: Size) -> Nat {
  require student < @roster.students.size, project < @roster.projects.size
  claim result.value() == @owed(student, project)

  @timeline.time_spent(@roster.students[student].ranking, project)
}

// Returns how many of the tickets leave the student without a place.
pub fn Odds.unplaced_tickets(self, student: Size) -> Nat {
  require student < @roster.students.size
  claim result.value()
    == @total() - range_list(0, @roster.projects.size).sum(each => @owed(student, each))

  var placed = Nat.zero()
  for project in 0..@roster.projects.size {
    invariant placed.value() == range_list(0, project).sum(each => @owed(student, each))

    placed = placed.add(@tickets(student, project))
  }

  proof eating.shares_add_up(@roster.students[student].ranking, @timeline.closes)
  proof eating.finishes_by(@roster.students[student].ranking, @timeline.closes, @total())
  minus(@timeline.ticks, placed)
}

pub fn Odds.chance(self, student: Size, project: Size) -> Fraction {
  require student < @roster.students.size, project < @roster.projects.size
  claim result.equals(@owed(student, project), @total())

  Fraction(@tickets(student, project), @timeline.ticks)
}

pub fn Odds.chance_of_no_place(self, student: Size) -> Fraction {
  require student < @roster.students.size
  claim result.equals(@unplaced_tickets(student).value(), @total())

  Fraction(@unplaced_tickets(student), @timeline.ticks)
}
