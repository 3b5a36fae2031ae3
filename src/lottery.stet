// A weighted list of assignments that delivers exactly the published odds.
import big { Nat }
import ./birkhoff { Layer, is_rounded, puts }
import ./fraction { Fraction }
import ./odds { Odds }
import ./padding { cell_value, column_sum, row_sum, shares_out }
import ./roster { Roster }
import ./seating { headcount }

part proofs/lottery

// `places` has each student's project, or none if they get no place.
pub data Assignment { tickets: Nat, places: List<Size?> }

pub type Lottery { pub readonly odds: Odds, pub readonly assignments: List<Assignment> }
  claim every assignment in @assignments { assignment.is_allowed(@odds.roster) }
  claim every assignment in @assignments { assignment.has_usual_sizes(@odds) }
  claim ticket_count(@assignments) == @odds.total()
  claim every student in 0..@odds.roster.students.size {
    every project in 0..@odds.roster.projects.size {
      tickets_for(@assignments, student, project) == @odds.owed(student, project)
    }
  }

// It can be drawn, it only gives students projects that they listed, and it overfills none.
pub spec fn Assignment.is_allowed(self, roster: Roster) -> Bool {
  @tickets.value() > 0
    and @places.size == roster.students.size
    and (every student, place in @places {
      if place is some(project) { roster.students[student].ranking.has(project) }
    })
    and every at, project in roster.projects { @team_size(at) <= project.capacity }
}

// Each team, and the students with no place, number what the odds average, rounded up or down.
pub spec fn Assignment.has_usual_sizes(self, odds: Odds) -> Bool {
  is_rounded(@team_size(none), odds.unplaced_in_all(), odds.total())
    and every project in 0..odds.roster.projects.size {
      is_rounded(@team_size(project), odds.owed_in_all(project), odds.total())
    }
}

// How many students get this project, or no place if it's none.
pub spec fn Assignment.team_size(self, place: Size?) -> Int { headcount(@places, place) }

pub spec fn ticket_count(assignments: [Assignment]) -> Int {
  assignments.sum(each => each.tickets.value())
}

pub spec fn tickets_for(assignments: [Assignment], student: Int, project: Int) -> Int {
  assignments.sum(each => if puts(each.places, student, project) {
    each.tickets.value()
  } else {
    0
  })
}

pub fn Lottery.new(take odds: Odds) -> Lottery {
  claim never panics except ["deep recursion"]  // Very long numbers are divided by halves.
  claim terminates
  claim identical(result.odds, old odds)

  no_place = odds.roster.projects.size
  table = ticket_table(odds)
  layers = birkhoff.decompose(table, no_place + 1, odds.total_tickets())

  spec all_layers = layers
  var assignments = List<Assignment>()
  for layer in take layers { assignments.push(to_assignment(layer, no_place)) }

  proof layers_deliver_odds(odds, table, all_layers, assignments)
  Lottery { odds, assignments }
}

// Returns the chance that the assignment at this position is drawn.
pub fn Lottery.chance(self, assignment: Size) -> Fraction {
  require assignment < @assignments.size
  claim result.equals(@assignments[assignment].tickets.value(), @odds.total())

  Fraction(@assignments[assignment].tickets, @odds.total_tickets())
}

// In any two draws, a team's size differs by at most one, and so does the number with no place.
pub proof fn luck_changes_a_size_by_at_most_one(
  lottery: Lottery,
  one: Size,
  other: Size,
  place: Size?,
) {
  require one < lottery.assignments.size, other < lottery.assignments.size
  require (place else 0) < lottery.odds.roster.projects.size or place is none
  claim lottery.assignments[one].team_size(place) <= lottery.assignments[other].team_size(place) + 1

  // Both sizes are roundings of the same average.
  odds = lottery.odds
  roundings_differ_by_at_most_one(
    lottery.assignments[one].team_size(place),
    lottery.assignments[other].team_size(place),
    if place is some(project) { odds.owed_in_all(project) } else { odds.unplaced_in_all() },
    odds.total(),
  )
}

// Every draw gives a team, and the students with no place, one of the sizes that the odds tell.
pub proof fn sizes_are_as_told(lottery: Lottery, assignment: Size) {
  require assignment < lottery.assignments.size

  spec drawn = lottery.assignments[assignment]
  claim lottery.odds.unplaced_sizes().has(drawn.team_size(none))
  claim every project in 0..lottery.odds.roster.projects.size {
    lottery.odds.team_sizes(project).has(drawn.team_size(project))
  }
}

// A team that has anyone on it has its minimum, and a closed project has nobody.
pub proof fn no_team_is_too_small(lottery: Lottery, assignment: Size, project: Size) {
  require assignment < lottery.assignments.size, project < lottery.odds.roster.projects.size

  spec team = lottery.assignments[assignment].team_size(project)
  spec minimum = lottery.odds.roster.minimums[project]
  claim if lottery.odds.closed_projects().has(project) {
    team == 0
  } else {
    minimum == 1 or team >= minimum
  }

  lottery.odds.reaches_minimum(project)
}

// If a draw leaves a student with no place, every open project in their ranking is full. A ranking
// that ended with `any` has all the projects.
pub proof fn nobody_is_left_out_while_there_is_room(
  lottery: Lottery,
  assignment: Size,
  student: Size,
  project: Size,
) {
  spec roster = lottery.odds.roster

  require assignment < lottery.assignments.size, student < roster.students.size
  require lottery.assignments[assignment].places[student] is none
  require roster.students[student].ranking.has(project)

  claim lottery.odds.closed_projects().has(project)
    or lottery.assignments[assignment].team_size(project) == roster.projects[project].capacity

  // This assignment has tickets, so the student's published chance of no place isn't zero.
  places_add_up(lottery.assignments, student, roster.projects.size)
  prove lottery.odds.unplaced(student) > 0
  lottery.odds.fills_choices_of_unplaced(student, project)
}

// Returns a row for each student, with a column for each project, and a last one for no place.
fn ticket_table(odds: Odds) -> List<List<Nat>> {
  claim result.size == odds.roster.students.size and tabulates(result, odds)

  var table = List<List<Nat>>()
  for student in 0..odds.roster.students.size {
    invariant table.size == student and tabulates(table, odds)

    table.push(ticket_row(odds, student))
  }

  table
}

fn ticket_row(odds: Odds, student: Size) -> List<Nat> {
  require student < odds.roster.students.size
  claim result.size == odds.roster.projects.size + 1 and row_sum(result) == odds.total()
  claim result[result.size - 1].value() == odds.unplaced(student)
  claim every project in 0..result.size - 1 {
    result[project].value() == odds.owed(student, project)
  }

  var cells = List<Nat>()
  for project in 0..odds.roster.projects.size {
    invariant row_sum(cells) == range_list(0, project).sum(each => odds.owed(student, each))

    cells.push(odds.tickets(student, project))
  }

  cells.push(odds.unplaced_tickets(student))
  cells
}

fn to_assignment(layer: Layer, no_place: Size) -> Assignment {
  claim is_read_from(result, layer, no_place)

  Assignment {
    tickets: layer.weight,
    places: layer.columns.map(column => if column == no_place { none } else { column }),
  }
}
