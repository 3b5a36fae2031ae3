// The chances that are published to a class.
import big { Nat }
import ./closing { Plan }
import ./eating
import ./fraction { Fraction }
import ./naturals { minus }
import ./roster { Roster }

// Every chance is a whole number of tickets, out of `total_tickets()`.
pub type Odds { pub readonly roster: Roster, plan: Plan }
  claim @plan.is_settled(@roster)

// What `total_tickets`, `tickets` and `unplaced_tickets` return, for claims to use.
pub spec fn Odds.total(self) -> Int { @plan.timeline.ticks.value() }

pub spec fn Odds.owed(self, student: Int, project: Int) -> Int {
  claim result >= 0

  if @roster.students.get(student) is some(found) {
    eating.share(found.ranking, @plan.timeline.run_outs, project)
  } else {
    0
  }
}

pub spec fn Odds.unplaced(self, student: Int) -> Int {
  @total() - range_list(0, @roster.projects.size).sum(each => @owed(student, each))
}

// The same, added up over the class.
pub spec fn Odds.owed_in_all(self, project: Int) -> Int {
  range_list(0, @roster.students.size).sum(student => @owed(student, project))
}

pub spec fn Odds.unplaced_in_all(self) -> Int {
  range_list(0, @roster.students.size).sum(student => @unplaced(student))
}

pub fn Odds.new(take roster: Roster) -> Odds {
  claim never panics except ["deep recursion"]  // Very long numbers are multiplied by halves.
  claim terminates
  claim identical(result.roster, old roster)

  plan = closing.settle(roster)
  Odds { roster, plan }
}

// Returns the projects that closed for want of a team, in the order that they were added.
pub fn Odds.closed_projects(self) -> List<Size> {
  claim every project in result { project < @roster.projects.size }
  claim every project, is_closed in @plan.is_closed { result.has(project) == is_closed }

  var closed = List<Size>()
  for project, is_closed in @plan.is_closed {
    if is_closed { closed.push(project) }
  }

  closed
}

pub fn Odds.total_tickets(self) -> Nat {
  claim result.value() == @total() > 0

  @plan.timeline.ticks
}

// Returns how many of the tickets put the student in the project.
pub fn Odds.tickets(self, student: Size, project: Size) -> Nat {
  require student < @roster.students.size, project < @roster.projects.size
  claim result.value() == @owed(student, project)

  @plan.timeline.time_spent(@roster.students[student].ranking, project)
}

// Returns how many of the tickets leave the student without a place.
pub fn Odds.unplaced_tickets(self, student: Size) -> Nat {
  require student < @roster.students.size
  claim result.value() == @unplaced(student)

  var placed = Nat.zero()
  for project in 0..@roster.projects.size {
    invariant placed.value() == range_list(0, project).sum(each => @owed(student, each))

    placed = placed.add(@tickets(student, project))
  }

  proof eating.shares_add_up(@roster.students[student].ranking, @plan.timeline.run_outs)
  proof eating.finishes_by(@roster.students[student].ranking, @plan.timeline.run_outs, @total())
  minus(@plan.timeline.ticks, placed)
}

pub fn Odds.chance(self, student: Size, project: Size) -> Fraction {
  require student < @roster.students.size, project < @roster.projects.size
  claim result.equals(@owed(student, project), @total())

  Fraction(@tickets(student, project), @plan.timeline.ticks)
}

pub fn Odds.chance_of_no_place(self, student: Size) -> Fraction {
  require student < @roster.students.size
  claim result.equals(@unplaced_tickets(student).value(), @total())

  Fraction(@unplaced_tickets(student), @plan.timeline.ticks)
}

// The sizes that a draw can give a team. They're the same, or one apart.
pub data Sizes { smallest: Size, largest: Size }

// They're `part / whole`, rounded down and up.
pub spec fn Sizes.surround(self, part: Int, whole: Int) -> Bool {
  part - whole < @smallest * whole <= part <= @largest * whole < part + whole
}

pub spec fn Sizes.has(self, size: Int) -> Bool { size == @smallest or size == @largest }

pub fn Odds.team_sizes(self, project: Size) -> Sizes {
  require project < @roster.projects.size
  claim never panics except ["deep recursion"]
  claim result.surround(@owed_in_all(project), @total())

  proof @owes_what_was_eaten(project)
  @sizes_for(@plan.timeline.eaten[project])
}

// Returns how many students a draw can leave without a place.
pub fn Odds.unplaced_sizes(self) -> Sizes {
  claim never panics except ["deep recursion"]
  claim result.surround(@unplaced_in_all(), @total())

  var tickets = Nat.zero()
  for student in 0..@roster.students.size {
    invariant tickets.value() == range_list(0, student).sum(each => @unplaced(each))

    tickets = tickets.add(@unplaced_tickets(student))
  }

  @sizes_for(tickets)
}

fn Odds.sizes_for(self, tickets: Nat) -> Sizes {
  proved require tickets.value() <= @roster.students.size * @total()
  claim never panics except ["deep recursion"]
  claim result.surround(tickets.value(), @total())

  average = tickets.div_rem(@plan.timeline.ticks) else panic("the total isn't zero")
  prove average.quotient.value() <= @roster.students.size
  smallest = Size(average.quotient.to_u64() else panic("a team is no larger than the class"))
  Sizes { smallest, largest: if average.remainder.is_zero() { smallest } else { smallest + 1 } }
}

pub proof fn same_ranking_gives_same_chances(odds: Odds, one: Size, other: Size, project: Size) {
  require one < odds.roster.students.size, other < odds.roster.students.size
  require project < odds.roster.projects.size
  require odds.roster.students[one].ranking == odds.roster.students[other].ranking
  claim odds.tickets(one, project) == odds.tickets(other, project)
}

// No classmate is likelier than a student to get one of that student's `top` choices.
pub proof fn nobody_envies(odds: Odds, student: Size, classmate: Size, top: Size) {
  require student < odds.roster.students.size, classmate < odds.roster.students.size
  require top <= odds.roster.students[student].ranking.size

  spec wanted = odds.roster.students[student].ranking[..top]
  claim odds.owed_among(classmate, wanted) <= odds.owed_among(student, wanted)

  run_outs = odds.plan.timeline.run_outs
  eating.eats_until_top_choices_run_out(odds.roster.students[student].ranking, run_outs, top)
  eating.eats_only_until_all_run_out(odds.roster.students[classmate].ranking, run_outs, wanted)
}

// How many tickets put the student in one of the wanted projects.
pub spec fn Odds.owed_among(self, student: Int, wanted: [Size]) -> Int {
  range_list(0, @roster.projects.size)
    .sum(project => if wanted.any(each => each == project) { @owed(student, project) } else { 0 })
}

pub proof fn Odds.fits_capacity(self, project: Int) {
  require 0 <= project < @roster.projects.size
  claim @owed_in_all(project) <= @roster.projects[project].capacity * @total()

  @owes_what_was_eaten(project)
}

pub proof fn Odds.reaches_minimum(self, project: Size) {
  require project < @roster.projects.size

  spec minimum = @roster.minimums[project]
  claim if @closed_projects().has(project) {
    @owed_in_all(project) == 0
  } else {
    minimum == 1 or @owed_in_all(project) >= minimum * @total()
  }

  @owes_what_was_eaten(project)
}

// A student has time left over only if all of their choices ran out before the end.
pub proof fn Odds.fills_choices_of_unplaced(self, student: Size, project: Size) {
  require student < @roster.students.size, @roster.students[student].ranking.has(project)
  require @unplaced(student) > 0
  claim @closed_projects().has(project)
    or @owed_in_all(project) == @roster.projects[project].capacity * @total()

  eating.shares_add_up(@roster.students[student].ranking, @plan.timeline.run_outs)
  prove eating.run_out_time(@plan.timeline.run_outs, project) < @total()
  @owes_what_was_eaten(project)
}

proof fn Odds.owes_what_was_eaten(self, project: Int) {
  require 0 <= project < @roster.projects.size

  spec run_outs = @plan.timeline.run_outs
  claim @owed_in_all(project) == eating.demand(@roster.students, run_outs, project)
  claim @owed_in_all(project) <= @roster.students.size * @total()

  prove every student in @roster.students {
    eating.share(student.ranking, run_outs, project) <= @total()
  } by {
    eating.finishes_by(student.ranking, run_outs, @total())
  }
}
