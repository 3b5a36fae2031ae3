import ./odds { Odds }
import ./samples { roster_of }

// The expected tickets were worked out in Python, from the recipe in README.md.
test "a seed always picks the same ticket" {
  seeds: List<Text> = ["a", "b", "c", "d", "é"]
  expect seeds.map(seed => "{pick_ticket(seed, Nat.from_u64(600))}").join(" ")
    == "548 455 2 326 501"
  expect pick_ticket("a", Nat.from_limbs([1, 0, 0, 0, 1])).decimal()
    == "59185554279824348752147529403838109890450062600930784348312635412800031573942"
}

// These tickets come from Python too.
test "a seed's case, spaces, leading zeros and way of writing an accent all count" {
  (seed, ticket) = each(
    ("Red 7", 38),
    ("red 7", 29),
    ("RED 7", 89),
    (" Red 7", 86),
    ("Red 7 ", 6),
    ("Red  7", 9),
    ("Red 7\n", 96),
    ("7", 52),
    ("07", 95),
    ("\u{e9}", 20),
    ("e\u{301}", 22),
  )

  // One place for 97 students makes 97 tickets.
  lottery = Lottery(Odds(roster_of([1], List<List<Int>>.filled(97, [0]))))
  expect Draw(lottery, seed).ticket == Nat.from_u64(u64(ticket))
}

test "the only ticket always wins" (seed: Text) {
  expect pick_ticket(seed, Nat.from_u64(1)).is_zero()
}

test "each third of the tickets wins a third of the time, however many there are" {
  third = Nat.from_u64(1).shl(each(0, 62, 300))
  var wins = [0; 3]
  for seed in 0..3000 {
    ticket = pick_ticket("{seed}", third.mul(Nat.from_u64(3)))
    wins[Int(ticket.compare(third) >= 0) + Int(ticket.compare(third.shl(1)) >= 0)] += 1
  }

  expect wins.all(count => 900 < count < 1100)  // That's about four standard deviations.
}

test "going through all the tickets gives a student exactly their odds" {
  lottery = Lottery(Odds(roster_of([1, 2, 1], [[0, 1], [0, 2, 1], [0], [1, 0], [1, 2]])))
  total = lottery.odds.total_tickets().to_u64() else panic("this class has few tickets")
  drawn = List.filled_by(Size(total), ticket => find_holder(lottery, Nat.from_u64(u64(ticket))))
  student = each(0..5)
  project = each(0..3)
  wins = drawn.count(at => lottery.assignments[at].places[student] == project)
  expect Nat.from_u64(u64(wins)) == lottery.odds.tickets(student, project)
}

test "a draw gives the places of the assignment that holds its ticket" (seed: Text) {
  drawn = Draw(Lottery(Odds(roster_of([1], [[0], [0], [0]]))), seed)
  expect drawn.ticket == Nat.from_u64(u64(drawn.assignment))
  expect drawn.places[drawn.assignment] == 0
}
