// The chances that are published to a class.
import big { Nat }
import ./eating { Timeline }
import ./fraction { Fraction }
import ./naturals { minus }
import ./roster { Roster }

// Every chance is a whole number of tickets, out of `total_tickets()`.
pub type Odds { pub readonly roster: Roster, timeline: Timeline }

pub fn Odds.new(take roster: Roster) -> Odds {
  timeline = eating.eat(roster)
  Odds { roster, timeline }
}

pub fn Odds.total_tickets(self) -> Nat { @timeline.ticks }

// Returns how many of the tickets put the student in the project.
pub fn Odds.tickets(self, student: Size, project: Size) -> Nat {
  require student < @roster.students.size, project < @roster.projects.size

  @timeline.time_spent(@roster.students[student].ranking, project)
}

// Returns how many of the tickets leave the student without a place.
pub fn Odds.unplaced_tickets(self, student: Size) -> Nat {
  require student < @roster.students.size

  var placed = Nat.zero()
  for project in 0..@roster.projects.size { placed = placed.add(@tickets(student, project)) }
  minus(@timeline.ticks, placed)
}

pub fn Odds.chance(self, student: Size, project: Size) -> Fraction {
  require student < @roster.students.size, project < @roster.projects.size

  Fraction(@tickets(student, project), @timeline.ticks)
}

pub fn Odds.chance_of_no_place(self, student: Size) -> Fraction {
  require student < @roster.students.size

  Fraction(@unplaced_tickets(student), @timeline.ticks)
}
