import ./eating_model
import ./samples { crowded_class, roster_of, small_class }

// Returns a line for each student, with their chance of each project and then of no place.
fn chances(capacities: [Int], rankings: [List<Int>]) -> List<Text> {
  odds = Odds(roster_of(capacities, rankings))
  List.filled_by(rankings.size, student => {
    placed = List.filled_by(capacities.size, project => "{odds.chance(student, project)}")
    "{placed.join(" ")} | {odds.chance_of_no_place(student)}"
  })
}

test "Bogomolnaia and Moulin's example, where a random order of picking wastes chances" {
  expect chances([1, 1, 1, 1], [[0, 1, 2, 3], [0, 1, 2, 3], [1, 0, 3, 2], [1, 0, 3, 2]])
    == ["1/2 0 1/2 0 | 0", "1/2 0 1/2 0 | 0", "0 1/2 0 1/2 | 0", "0 1/2 0 1/2 | 0"]
}

test "latecomers share what's left of a project" {
  expect chances([1, 1, 1], [[0, 1, 2], [0, 2, 1], [1, 0, 2]])
    == ["1/2 1/4 1/4 | 0", "1/2 0 1/2 | 0", "0 3/4 1/4 | 0"]
}

test "a student whose choices have run out stops, even if another project has room" {
  expect chances([1, 9], [[0], [0], [0, 1], []])
    == ["1/3 0 | 2/3", "1/3 0 | 2/3", "1/3 2/3 | 0", "0 0 | 1"]
}

test "a project may have no places, or any number of them" {
  expect chances([0, 1, Int.max_value()], [[0, 1, 2], [1, 0, 2]])
    == ["0 1/2 1/2 | 0", "0 1/2 1/2 | 0"]
}

test "the chances match a plain model of the method" (seed: Int) {
  odds = Odds(small_class(seed))
  for student, shares in eating_model.chances(odds.roster) {
    for project, share in shares {
      chance = odds.chance(student, project)
      expect "{chance.numerator}/{chance.denominator}" == "{share.top}/{share.bottom}"
    }
  }
}

test "chances stay exact beyond 64 bits" {
  odds = Odds(crowded_class())
  expect odds.total_tickets().bit_length() > 64
  for at, project in odds.roster.projects {
    var given = Nat.zero()
    for student in 0..odds.roster.students.size { given = given.add(odds.tickets(student, at)) }
    expect "{Fraction(given, odds.total_tickets())}" == "{project.capacity}"
  }
}
