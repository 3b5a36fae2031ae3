import codec
import sha256
import ./odds { Sizes }
import ./samples { class_with_minimums, closed_by_hand, crowded_class, roster_of, small_class }

// Counts up the spec's promises from the assignments themselves.
fn check_promises(roster: Roster) {
  lottery = Lottery(Odds(roster))
  var won = List.filled(roster.students.size, List.filled(roster.projects.size, Nat.zero()))
  var total = Nat.zero()
  for assignment in lottery.assignments {
    total = total.add(assignment.tickets)
    expect assignment.places.size == roster.students.size
    for at, project in roster.projects {
      expect assignment.places.count(place => place == at) <= project.capacity
    }

    for student, place in assignment.places {
      project = place else continue
      expect roster.students[student].ranking.has(project)
      won[student][project] = won[student][project].add(assignment.tickets)
    }
  }

  expect total == lottery.odds.total_tickets()
  for student, row in won {
    for project, tickets in row { expect tickets == lottery.odds.tickets(student, project) }
  }
}

test "a lottery is found for a small class, and keeps every promise" (seed: Int) {
  check_promises(small_class(seed))
}

test "a lottery is found for every class of three students and two projects" {
  rankings: List<List<Int>> = [[], [0], [1], [0, 1], [1, 0]]
  check_promises(
    roster_of(
      [each(0..3), each(0..3)],
      [rankings[each(0..5)], rankings[each(0..5)], rankings[each(0..5)]],
    )
  )
}

test "a lottery is found when the tickets outgrow 64 bits" { check_promises(crowded_class()) }

test "three students take equal turns at one place" {
  lottery = Lottery(Odds(roster_of([1], [[0], [0], [0]])))
  expect lottery.assignments.map(each => each.places)
    == [[0, none, none], [none, 0, none], [none, none, 0]]
  expect "{lottery.chance(each(0..3))}" == "1/3"
}

test "a class with no students or no projects has one assignment" {
  expect Lottery(Odds(roster_of([2], []))).assignments.map(each => each.places) == [[]]
  expect Lottery(Odds(roster_of([], [[]]))).assignments.map(each => each.places) == [[none]]
}

fn sizes_drawn(lottery: Lottery, place: Size?) -> Sizes {
  sizes = lottery.assignments.map(each => each.places.count(given => given == place)).sorted()
  Sizes { smallest: sizes[0], largest: sizes[sizes.size - 1] }
}

test "luck changes a team's size, or how many get no place, by at most one" (seed: Int) {
  lottery = Lottery(Odds(small_class(seed)))
  var places: List<Size?> = [none]
  for project in 0..lottery.odds.roster.projects.size { places.push(project) }
  for place in places {
    sizes = sizes_drawn(lottery, place)
    expect sizes.largest - sizes.smallest <= 1
  }
}

fn check_sizes(roster: Roster) {
  lottery = Lottery(Odds(roster))
  expect lottery.odds.unplaced_sizes() == sizes_drawn(lottery, none)
  for project in 0..roster.projects.size {
    expect lottery.odds.team_sizes(project) == sizes_drawn(lottery, project)
  }
}

test "the odds tell the smallest and largest size that a draw can give" (seed: Int) {
  check_sizes(small_class(seed))
}

test "the sizes are right when the tickets outgrow 64 bits" { check_sizes(crowded_class()) }

test "no draw gives a team that's below its minimum, or a closed project anyone" (seed: Int) {
  roster = class_with_minimums(seed)
  check_promises(roster)
  check_sizes(roster)

  lottery = Lottery(Odds(roster))
  for project, minimum in roster.minimums {
    sizes = sizes_drawn(lottery, project)
    if lottery.odds.closed_projects().has(project) {
      expect sizes.largest == 0
    } else if minimum > 1 {
      expect sizes.smallest >= minimum
    }
  }
}

test "closing a project gives the same lottery as giving it no places" (seed: Int) {
  roster = class_with_minimums(seed)
  lottery = Lottery(Odds(roster))
  by_hand = closed_by_hand(roster, lottery.odds.closed_projects())
  expect lottery.assignments == Lottery(Odds(by_hand)).assignments
}

// A digest of which tickets give which places. With the seed, that's all that decides a draw.
fn fingerprint(classes: [Roster]) -> Text {
  var listing = ""
  for class in classes {
    for assignment in Lottery(Odds(class)).assignments {
      places = assignment.places.map(place => "{place else -1}")
      listing.add("{assignment.tickets}: {places.join(" ")}\n")
    }
  }

  codec.hex(sha256.sha256(listing)[..16])
}

// Many lotteries deliver the same odds, so a change to the search can keep every proof and still
// alter draws that were published. If this fails, mend the code and leave the digests alone.
test "a class always gets the same assignments, in the same order and with the same tickets" {
  expect fingerprint(List.filled_by(300, seed => small_class(seed)))
    == "830001f04f7e402618cdd9d77d928702"
  expect fingerprint([crowded_class()]) == "b3b26c7855d7e43240eeeebc98846bae"
}
