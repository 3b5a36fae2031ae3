// Draws one of a lottery's assignments from a seed, in a way that anyone can repeat.
import big { Nat }
import sha256
import ./lottery { Lottery, ticket_count }

// The winning ticket, the position of the assignment that holds it, and each student's place.
pub data Draw { ticket: Nat, assignment: Size, places: List<Size?> }

pub fn Draw.new(lottery: Lottery, seed: Str) -> Draw {
  claim holds(lottery, result.assignment, result.ticket)
  claim result.places == lottery.assignments[result.assignment].places

  ticket = pick_ticket(seed, lottery.odds.total_tickets())
  assignment = find_holder(lottery, ticket)
  Draw { ticket, assignment, places: lottery.assignments[assignment].places }
}

// Tickets are numbered from 0, and dealt to the assignments in order.
pub spec fn holds(lottery: Lottery, assignment: Size, ticket: Nat) -> Bool {
  all = lottery.assignments
  assignment < all.size
    and ticket_count(all[..assignment]) <= ticket.value() < ticket_count(all[..assignment + 1])
}

fn find_holder(lottery: Lottery, ticket: Nat) -> Size {
  proved require ticket.value() < lottery.odds.total()
  claim holds(lottery, result, ticket)

  var dealt = Nat.zero()
  for at, assignment in lottery.assignments {
    invariant dealt.value() == ticket_count(lottery.assignments[..at]) <= ticket.value()

    dealt = dealt.add(assignment.tickets)
    if ticket.compare(dealt) < 0 { return at }
  }

  panic("every ticket is dealt")
}

// README.md gives this recipe, and published draws depend on it, so it mustn't change. A number
// that's too large is thrown away, since taking a remainder would favor the low tickets.
fn pick_ticket(seed: Str, total: Nat) -> Nat {
  proved require total.value() > 0
  claim result.value() < total.value()

  bits = total.bit_length()
  var counter = 0
  loop {
    var digests = List<u8>()
    for _ in 0..bits.ceil_div(256) {
      digests.extend(sha256.sha256("{counter}:{seed}"))
      counter += 1
    }

    ticket = Nat.from_bytes(digests).low_bits(bits)
    if ticket.compare(total) < 0 { return ticket }
  }
}
