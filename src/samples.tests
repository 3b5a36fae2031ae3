// Classes, and tables of tickets, for the tests of several modules.
import big { Nat }
import random
import ./roster { Roster }

// The projects are called p0, p1 and so on, and the students s0, s1 and so on.
pub fn roster_of(capacities: [Int], rankings: [List<Int>]) -> Roster {
  var roster = Roster.new()
  for project, capacity in capacities { roster.add_project("p{project}", capacity) }
  for student, ranking in rankings {
    roster.add_student("s{student}", ranking.map(project => "p{project}"))
  }

  roster
}

// A small class, which may have no students, no projects, projects with no places, and rankings
// that are empty, partial or copied from a classmate.
pub fn small_class(seed: Int) -> Roster {
  var rng = random.new(seed), capacities = List<Int>(), rankings = List<List<Int>>()
  for _ in 0..rng.below(7) { capacities.push(rng.below(4)) }
  for student in 0..rng.below(13) {
    if student > 0 and rng.chance(0.25) {
      rankings.push(rankings[rng.below(student)])
    } else {
      length = if rng.chance(0.5) { capacities.size } else { rng.between(0, capacities.size) }
      rankings.push(rng.sample(List.filled_by(capacities.size, project => Int(project)), length))
    }
  }

  roster_of(capacities, rankings)
}

pub fn with_minimums(take roster: Roster, minimums: [Int]) -> Roster {
  for project, minimum in minimums {
    if minimum > 1 { roster.set_minimum("p{project}", minimum) }
  }

  roster
}

// A small class whose minimums are hard to reach, so that projects close, tie and reopen.
pub fn class_with_minimums(seed: Int) -> Roster {
  var rng = random.new(seed), capacities = List<Int>(), minimums = List<Int>()
  for _ in 0..rng.between(2, 7) {
    capacity = rng.below(6)
    capacities.push(capacity)
    minimums.push(max(capacity - rng.below(3), 1))
  }

  var rankings = List<List<Int>>()
  for _ in 0..rng.below(13) {
    length = rng.between(1, capacities.size)
    rankings.push(rng.sample(List.filled_by(capacities.size, project => Int(project)), length))
  }

  with_minimums(roster_of(capacities, rankings), minimums)
}

// The same sample with no minimums, and with a capacity of 0 for the closed projects.
pub fn closed_by_hand(roster: Roster, closed: [Size]) -> Roster {
  capacities = List.filled_by(roster.projects.size, at => {
    if closed.has(at) { 0 } else { Int(roster.projects[at].capacity) }
  })

  roster_of(capacities, roster.students.map(student => student.ranking.map(at => Int(at))))
}

// A class whose projects run out at so many different times that its chances outgrow 64 bits.
pub fn crowded_class() -> Roster {
  var rng = random.new(1), capacities = List<Int>(), rankings = List<List<Int>>()
  for _ in 0..50 { capacities.push(rng.between(1, 4)) }
  for _ in 0..150 {
    rankings.push(rng.sample(List.filled_by(50, project => Int(project)), 30))
  }

  roster_of(capacities, rankings)
}

// The rows of a class file that gives this class.
pub fn rows_of(class: Roster) -> List<Text> {
  var rows = class.projects.map(project => "project,{project.name},{project.capacity}")
  for at, minimum in class.minimums {
    if minimum > 1 { rows[at].add(",{minimum}") }
  }

  for student in class.students {
    choices = student.ranking.map(project => ",{class.projects[project].name}")
    rows.push("student,{student.name}{choices.join("")}")
  }

  rows
}

pub fn table_of(rows: [List<u64>]) -> List<List<Nat>> {
  rows.map(cells => cells.map(cell => Nat.from_u64(cell)))
}
