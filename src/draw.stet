// Draws one of a lottery's assignments from a seed, in a way that anyone can repeat.
import big { Nat }
import sha256
import ./lottery { Lottery, ticket_count }

// The winning ticket, the position of the assignment that holds it, and each student's place.
pub data Draw { ticket: Nat, assignment: Size, places: List<Size?> }

pub fn Draw.new(lottery: Lottery, seed: Str) -> Draw {
  claim never panics except [pick_ticket]  // Its count of digests could overflow, after 2^63.
  claim wins(result.ticket.value(), seed, lottery.odds.total_tickets())
  claim holds(lottery, result.assignment, result.ticket)
  claim result.places == lottery.assignments[result.assignment].places

  ticket = pick_ticket(seed, lottery.odds.total_tickets())
  assignment = find_holder(lottery, ticket)
  Draw { ticket, assignment, places: lottery.assignments[assignment].places }
}

// README.md's recipe: the winner is the first of the seed's candidates that's a ticket.
pub spec fn wins(ticket: Int, seed: Str, total: Nat) -> Bool {
  bits = total.bit_length()
  ticket < total.value() and any round: Int {
    round >= 0
      and ticket == candidate(seed, bits, round)
      and every earlier in 0..round { candidate(seed, bits, earlier) >= total.value() }
  }
}

pub spec fn candidate(seed: Str, bits: Int, round: Int) -> Int {
  require bits >= 0

  count = (bits + 255) / 256
  big_endian(digests_of(seed, round * count, count)) % big.power(2, bits)
}

pub spec fn digests_of(seed: Str, first: Int, count: Int) -> [u8] {
  if count <= 0 { return [] }
  digests_of(seed, first, count - 1)
    + sha256.sha256_of(signed_decimal(first + count - 1) + ":" + seed)
}

// Tickets are numbered from 0, and dealt to the assignments in order.
pub spec fn holds(lottery: Lottery, assignment: Size, ticket: Nat) -> Bool {
  all = lottery.assignments
  assignment < all.size
    and ticket_count(all[..assignment]) <= ticket.value() < ticket_count(all[..assignment + 1])
}

fn find_holder(lottery: Lottery, ticket: Nat) -> Size {
  proved require ticket.value() < lottery.odds.total()
  claim never panics
  claim terminates
  claim holds(lottery, result, ticket)

  var dealt = Nat.zero()
  for at, assignment in lottery.assignments {
    invariant dealt.value() == ticket_count(lottery.assignments[..at]) <= ticket.value()

    dealt = dealt.add(assignment.tickets)
    if ticket.compare(dealt) < 0 { return at }
  }

  panic("every ticket is dealt")
}

// README.md gives this recipe, and published draws depend on it, so it mustn't change. A number
// that's too large is thrown away, since taking a remainder would favor the low tickets.
fn pick_ticket(seed: Str, total: Nat) -> Nat {
  proved require total.value() > 0
  claim wins(result.value(), seed, total)

  bits = total.bit_length()
  var counter = 0
  spec var round = 0
  loop {
    invariant 0 <= round <= counter and counter == round * ((bits + 255) / 256)
    invariant every earlier in 0..round { candidate(seed, bits, earlier) >= total.value() }

    spec first = counter
    var digests = List<u8>()
    for done in 0..bits.ceil_div(256) {
      invariant counter == first + done and digests == digests_of(seed, first, done)

      digests.extend(sha256.sha256("{counter}:{seed}"))
      counter += 1
    }

    ticket = Nat.from_bytes(digests).low_bits(bits)
    prove ticket.value() == candidate(seed, bits, round)
    if ticket.compare(total) < 0 { return ticket }
    spec round += 1
  }
}
