// Why the search for a chain ends, and why a chain has no cycle: each column is reached only once,
// by a row from a column that was reached earlier.
part of seating

// The search starts from none, which is the newcomer's place.
spec fn is_reached(movers: [Size?], place: Size?) -> Bool {
  column = place else return true
  column < movers.size and movers[column] is not none
}

spec fn reached_count(movers: [Size?]) -> Int { movers.count(mover => mover is not none) }

spec fn work_left(movers: [Size?], queue_size: Int) -> Int {
  queue_size + movers.size - reached_count(movers)
}

// Each of the first `count` columns to be found has a mover who comes from an earlier one.
spec fn leads_back(movers: [Size?], found: [Int], places: [Size?], count: Int) -> Bool {
  found.size == movers.size and every column, mover in movers {
    if mover is some(row) and found[column] < count {
      found[column] >= 0
        and row < places.size
        and is_reached(movers, places[row])
        and if places[row] is some(origin) { found[origin] < found[column] }
    }
  }
}

spec fn is_tree(movers: [Size?], found: [Int], places: [Size?]) -> Bool {
  leads_back(movers, found, places, reached_count(movers))
    and (every number in found { 0 <= number <= movers.size })
    and every column, mover in movers { mover is none or found[column] < reached_count(movers) }
}

// What's true of a search that hasn't come to a free seat yet.
spec fn Seating.is_sound(
  self,
  table: [List<Nat>],
  newcomer: Size,
  movers: [Size?],
  found: [Int],
  queue: [Size?],
) -> Bool {
  @may_move(movers, newcomer, table)
    and is_tree(movers, found, @columns)
    and @reaches_no_seat(movers)
    and every place in queue { is_reached(movers, place) }
}
