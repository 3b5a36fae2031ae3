import ./eating_model { Ratio, ratio }
import ./odds { Odds }
import ./samples { class_with_minimums, closed_by_hand, roster_of, with_minimums }

fn closed_names(roster: Roster) -> List<Text> {
  var names = List<Text>()
  for project, is_closed in settle(roster).is_closed {
    if is_closed { names.push(roster.projects[project].name) }
  }

  names
}

fn what_closes(capacities: [Int], minimums: [Int], rankings: [List<Int>]) -> List<Text> {
  closed_names(with_minimums(roster_of(capacities, rankings), minimums))
}

test "a project stays open if its average is exactly its minimum, and not if it's just below" {
  expect what_closes([2, 3], [1, 2], [[0, 1], [0, 1], [0, 1], [0, 1]]).is_empty()
  expect what_closes([2, 3], [1, 2], [[0, 1], [0, 1], [0, 1], [0], [1]]).is_empty()
  expect what_closes([2, 3], [1, 2], [[0, 1], [0, 1], [0], [1]]) == ["p1"]
}

test "a project that nobody lists closes only if its minimum is 2 or more" {
  expect what_closes([0, 2, 2, Int.max_value()], [1, 1, 2, Int.max_value()], []) == ["p2", "p3"]
}

test "the project that the fewest list closes first, even if its average is larger" {
  expect what_closes([3, 3], [3, 3], [[0, 1], [0, 1], [1]]) == ["p0"]
}

test "a listing counts though the student would never get that far" {
  expect what_closes([2, 2, 1], [2, 2, 1], [[0, 1], [1, 0], [2, 1]]) == ["p0"]
}

test "if as many list each, the one with the smaller average closes" {
  expect what_closes([3, 3], [3, 3], [[1, 0], [1, 0], [0, 1]]) == ["p0"]
}

test "on a full tie the name that sorts last closes, whichever row it's in" {
  (first, last) = each(
    ("maps", "Quiz"),
    ("Map", "maps"),
    ("_", "A"),
    ("p10", "p9"),
    ("a\u{a0}b", "a  c"),
    ("a z", "ab"),
    ("\u{200b}a", "b"),
    ("z", "e\u{301}"),
    ("ß", "st"),
    ("Site", "Sınav"),
    ("iz", "İlan"),
    ("山", "\u{13a0}"),
    ("\u{ff41}", "\u{1f600}"),
  )
  var roster = Roster.new()
  for name in if each(true, false) { [first, last] } else { [last, first] } {
    roster.add_project(name, 2)
    roster.set_minimum(name, 2)
  }

  roster.add_student("Ann", [first, last])
  roster.add_student("Bo", [last, first])
  expect closed_names(roster) == [last]
}

test "a project reopens if a later closing has sent it enough students" {
  // p0 closes first, as fewer list it. p1 is short even so, and its students then fill p0.
  expect what_closes([2, 4], [2, 4], [[1, 0], [1, 0], [1]]) == ["p1"]
}

test "the last to close is the first to be reopened" {
  // p1, p0 and p2 close in that order. Either of the first two could then reopen, but not both.
  expect what_closes([2, 2, 4], [2, 2, 4], [[2, 1, 0], [2, 1, 0], [2]]) == ["p1", "p2"]
}

// Returns each short project and its average, when these projects are closed.
fn short_projects(roster: Roster, closed: [Size]) -> List<(Size, Ratio)> {
  shares = eating_model.chances(closed_by_hand(roster, closed))
  var short = List<(Size, Ratio)>()
  for project, minimum in roster.minimums {
    var average = ratio(0, 1)
    for row in shares { average = average.plus(row[project]) }
    is_below = average.top < minimum * average.bottom
    if not closed.has(project) and minimum >= 2 and is_below { short.push((project, average)) }
  }

  short
}

// The closing rule as README.md words it. A sample's names sort in the order of its projects.
fn closing_model(roster: Roster) -> List<Size> {
  var closed = List<Size>()
  loop {
    var short = short_projects(roster, closed).reversed()
    if short.is_empty() { break }

    // The sorts are stable, so the last of them counts the most.
    short.sort_with((one, other) => one.1.less(other.1).top < 0)
    short.sort_by(((project, _)) => roster.students.count(each => each.ranking.has(project)))
    closed.push(short[0].0)
  }

  for project in closed.reversed() {
    others = closed.filter(each => each != project)
    if short_projects(roster, others).is_empty() { closed = others }
  }

  closed.sorted()
}

test "what closes matches a plain model of the rule" (seed: Int) {
  roster = class_with_minimums(seed)
  expect Odds(roster).closed_projects() == closing_model(roster)
}

test "no project is left short, and none stays closed that could reopen alone" (seed: Int) {
  roster = class_with_minimums(seed)
  closed = Odds(roster).closed_projects()
  expect short_projects(roster, closed).is_empty()
  for project in closed {
    expect not short_projects(roster, closed.filter(each => each != project)).is_empty()
  }
}
