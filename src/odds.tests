import ./samples { class_with_minimums, closed_by_hand, crowded_class, roster_of, small_class }

// Returns a line for each student, with their chance of each project and then of no place.
fn chances(capacities: [Int], rankings: [List<Int>]) -> List<Text> {
  odds = Odds(roster_of(capacities, rankings))
  List.filled_by(rankings.size, student => {
    placed = List.filled_by(capacities.size, project => "{odds.chance(student, project)}")
    "{placed.join(" ")} | {odds.chance_of_no_place(student)}"
  })
}

test "Bogomolnaia and Moulin's example, where a random order of picking wastes chances" {
  expect chances([1, 1, 1, 1], [[0, 1, 2, 3], [0, 1, 2, 3], [1, 0, 3, 2], [1, 0, 3, 2]])
    == ["1/2 0 1/2 0 | 0", "1/2 0 1/2 0 | 0", "0 1/2 0 1/2 | 0", "0 1/2 0 1/2 | 0"]
}

test "latecomers share what's left of a project" {
  expect chances([1, 1, 1], [[0, 1, 2], [0, 2, 1], [1, 0, 2]])
    == ["1/2 1/4 1/4 | 0", "1/2 0 1/2 | 0", "0 3/4 1/4 | 0"]
}

test "a student whose choices have run out stops, even if another project has room" {
  expect chances([1, 9], [[0], [0], [0, 1], []])
    == ["1/3 0 | 2/3", "1/3 0 | 2/3", "1/3 2/3 | 0", "0 0 | 1"]
}

test "a project may have no places, or any number of them" {
  expect chances([0, 1, Int.max_value()], [[0, 1, 2], [1, 0, 2]])
    == ["0 1/2 1/2 | 0", "0 1/2 1/2 | 0"]
}

// The model's own fractions, which share nothing with the code's.
data Ratio { top: Int, bottom: Int }

fn ratio(top: Int, bottom: Int) -> Ratio {
  common = top.gcd(bottom)
  Ratio { top: top / common, bottom: bottom / common }
}

fn Ratio.plus(self, other: Ratio) -> Ratio {
  ratio(@top * other.bottom + other.top * @bottom, @bottom * other.bottom)
}

fn Ratio.less(self, other: Ratio) -> Ratio { @plus(ratio(-other.top, other.bottom)) }

// The method as the spec words it, with a running total for each student and project.
fn model(roster: Roster) -> List<List<Ratio>> {
  var shares = List.filled(roster.students.size, List.filled(roster.projects.size, ratio(0, 1)))
  var left = roster.projects.map(project => ratio(project.capacity, 1)), time_left = ratio(1, 1)
  while time_left.top > 0 {
    favorites = roster.students.map(each => each.ranking.filter(p => left[p].top > 0).first())
    var step = time_left
    for project, amount in left {
      crowd = favorites.count(favorite => favorite == project)
      if crowd == 0 { continue }
      lasts = ratio(amount.top, amount.bottom * crowd)
      if lasts.less(step).top < 0 { step = lasts }
    }

    for student, favorite in favorites {
      project = favorite else continue
      shares[student][project] = shares[student][project].plus(step)
      left[project] = left[project].less(step)
    }

    time_left = time_left.less(step)
  }

  shares
}

test "the chances match a plain model of the method" (seed: Int) {
  odds = Odds(small_class(seed))
  for student, shares in model(odds.roster) {
    for project, share in shares {
      chance = odds.chance(student, project)
      expect "{chance.numerator}/{chance.denominator}" == "{share.top}/{share.bottom}"
    }
  }
}

test "chances stay exact beyond 64 bits" {
  odds = Odds(crowded_class())
  expect odds.total_tickets().bit_length() > 64
  for at, project in odds.roster.projects {
    var given = Nat.zero()
    for student in 0..odds.roster.students.size { given = given.add(odds.tickets(student, at)) }
    expect "{Fraction(given, odds.total_tickets())}" == "{project.capacity}"
  }
}

// Returns each short project and its average, when these projects are closed.
fn short_projects(roster: Roster, closed: [Size]) -> List<(Size, Ratio)> {
  shares = model(closed_by_hand(roster, closed))
  var short = List<(Size, Ratio)>()
  for project, minimum in roster.minimums {
    var average = ratio(0, 1)
    for row in shares { average = average.plus(row[project]) }
    is_below = average.top < minimum * average.bottom
    if not closed.has(project) and minimum >= 2 and is_below { short.push((project, average)) }
  }

  short
}

// The closing rule as README.md words it. A sample's names sort in the order of its projects.
fn closing_model(roster: Roster) -> List<Size> {
  var closed = List<Size>()
  loop {
    var short = short_projects(roster, closed).reversed()
    if short.is_empty() { break }

    // The sorts are stable, so the last of them counts the most.
    short.sort_with((one, other) => one.1.less(other.1).top < 0)
    short.sort_by(((project, _)) => roster.students.count(each => each.ranking.has(project)))
    closed.push(short[0].0)
  }

  for project in closed.reversed() {
    others = closed.filter(each => each != project)
    if short_projects(roster, others).is_empty() { closed = others }
  }

  closed.sorted()
}

test "what closes matches a plain model of the rule" (seed: Int) {
  roster = class_with_minimums(seed)
  expect Odds(roster).closed_projects() == closing_model(roster)
}

test "no project is left short, and none stays closed that could reopen alone" (seed: Int) {
  roster = class_with_minimums(seed)
  closed = Odds(roster).closed_projects()
  expect short_projects(roster, closed).is_empty()
  for project in closed {
    expect not short_projects(roster, closed.filter(each => each != project)).is_empty()
  }
}
