// Matches the rows of a table to its columns. Each column has some seats, and a row may only sit in
// a column where its cell isn't zero.
import big { Nat }

part proofs/chains, proofs/hall

pub type Seating {
  pub readonly seats: List<Size>,     // for each column
  pub readonly columns: List<Size?>,  // where each row sits
  taken: List<Size>,
}
  claim @taken.size == @seats.size
  claim every place in @columns {
    if place is some(column) { column < @seats.size }
  }
  claim every column, taken in @taken { taken == headcount(@columns, column) <= @seats[column] }

pub spec fn is_at(place: Size?, column: Int) -> Bool { place is some(at) and at == column }

// How many rows sit in the column, or nowhere if it's none.
pub spec fn headcount(places: [Size?], column: Int?) -> Int {
  places.count(place => place == column)
}

// The table has the seating's shape, and no row sits on a zero.
pub spec fn Seating.suits(self, table: [List<Nat>]) -> Bool {
  table.size == @columns.size
    and (every cells in table { cells.size == @seats.size })
    and every row, place in @columns {
      if place is some(column) { allows(table, row, column) }
    }
}

pub spec fn allows(table: [List<Nat>], row: Int, column: Int) -> Bool {
  0 <= row < table.size and 0 <= column < table[row].size and table[row][column].value() > 0
}

// Hall's condition: any set of columns has seats for all the rows that can sit nowhere else.
pub spec fn has_room(table: [List<Nat>], seats: [Size]) -> Bool {
  every chosen: List<Bool> { confined_count(table, chosen) <= seats_among(seats, chosen) }
}

pub spec fn is_chosen(chosen: [Bool], column: Int) -> Bool {
  0 <= column < chosen.size and chosen[column]
}

pub spec fn is_confined(cells: [Nat], chosen: [Bool]) -> Bool {
  every column, cell in cells { cell.value() == 0 or is_chosen(chosen, column) }
}

pub spec fn confined_count(table: [List<Nat>], chosen: [Bool]) -> Int {
  table.count(cells => is_confined(cells, chosen))
}

pub spec fn seats_among(seats: [Size], chosen: [Bool]) -> Int {
  range_list(0, seats.size)
    .sum(column => if is_chosen(chosen, column) { seats.get(column) else 0 } else { 0 })
}

pub fn Seating.new(row_count: Size, seats: [Size]) -> Seating {
  claim result.seats == seats and result.columns.size == row_count
  claim every place in result.columns { place is none }

  Seating { seats, columns: List.filled(row_count, none), taken: List.filled(seats.size, 0) }
}

pub fn Seating.vacate(edit self, row: Size) {
  require row < @columns.size
  claim @seats == old @seats and @columns == (old @columns).with_item_at(row, none)

  if @columns[row] is some(column) { @taken[column] -= 1 }
  @columns[row] = none
}

// Seats every row that's standing, and moves others to make room.
pub fn Seating.complete(edit self, table: [List<Nat>]) {
  proved require @suits(table), has_room(table, @seats)
  claim never panics
  claim terminates
  claim @seats == old @seats and @suits(table)
  claim every place in @columns { place is not none }

  for row in 0..table.size {
    if @columns[row] is none { @seat(row, table) }
  }
}

// A way to make room: `movers[column]` moves into the column, and leaves a seat free for the next.
// `found` numbers the columns in the order that the search reached them.
data Chain { free_column: Size, movers: List<Size?>, found: ProofOnly<List<Int>> }

fn Seating.seat(edit self, newcomer: Size, table: [List<Nat>]) {
  proved require @suits(table), newcomer < table.size, @columns[newcomer] is none
  proved require has_room(table, @seats)
  claim never panics
  claim terminates
  claim @seats == old @seats and @suits(table) and @columns[newcomer] is not none
  claim every row, place in old @columns { place is none or @columns[row] is not none }

  chain = @find_chain(newcomer, table) else panic("every row can be seated")
  var column = chain.free_column
  loop {
    // Each move frees a seat for the next one.
    invariant column < @seats.size and @taken[column] < @seats[column]
    invariant every row, place in old @columns { place is none or @columns[row] is not none }
    invariant chain.movers[column] is not none and chain.found.size == @seats.size
    invariant leads_back(chain.movers, chain.found, @columns, chain.found[column] + 1)
    decreases chain.found[column]

    mover = chain.movers[column] else panic("a chain leads back to the newcomer")
    vacated = @columns[mover]
    @move(mover, column)
    column = vacated else return
  }
}

fn Seating.move(edit self, row: Size, column: Size) {
  proved require row < @columns.size, column < @seats.size, @taken[column] < @seats[column]
  claim @seats == old @seats and @columns == (old @columns).with_item_at(row, column)
  claim if (old @columns)[row] is some(left) and left != column { @taken[left] < @seats[left] }

  @vacate(row)
  @columns[row] = column
  @taken[column] += 1
}

// A breadth-first search for an augmenting path.
fn Seating.find_chain(self, newcomer: Size, table: [List<Nat>]) -> Chain? {
  proved require @suits(table), newcomer < table.size, @columns[newcomer] is none
  claim if has_room(table, @seats) { result is not none }
  claim if result is some(chain) {
    @may_move(chain.movers, newcomer, table)
      and chain.free_column < @seats.size
      and @taken[chain.free_column] < @seats[chain.free_column]
      and chain.movers[chain.free_column] is not none
      and is_tree(chain.movers, chain.found, @columns)
  }

  var movers = List<Size?>.filled(@seats.size, none), reached = Deque<Size?>()
  spec var found = List<Int>.filled(@seats.size, 0)
  reached.push_back(none)  // The search starts from the newcomer, who isn't in any column.
  while reached.pop_front() is some(origin) {
    invariant @is_sound(table, newcomer, movers, found, reached.items())
    invariant @skips_nobody(table, newcomer, movers, reached.items(), none, table.size)
    decreases work_left(movers, reached.size)

    spec work = work_left(movers, reached.size)
    for row, place in @columns {
      invariant @skips_nobody(table, newcomer, movers, reached.items(), origin, row)
      invariant is_reached(movers, origin) and work_left(movers, reached.size) == work

      if place != origin or (place is none and row != newcomer) { continue }
      for column, cell in table[row] {
        invariant @is_sound(table, newcomer, movers, found, reached.items())
        invariant @skips_nobody(table, newcomer, movers, reached.items(), origin, row)
        invariant is_reached(movers, origin) and work_left(movers, reached.size) == work
        invariant is_explored(table[row], movers, column)

        if cell.is_zero() or movers[column] is not none { continue }
        spec found[column] = reached_count(movers)
        movers[column] = row
        if @taken[column] < @seats[column] {
          return Chain { free_column: column, movers, found: proof_only(found) }
        }

        reached.push_back(column)
      }
    }
  }

  proof @dead_end_is_overfull(table, newcomer, movers)
  none
}

spec fn Seating.may_move(self, movers: [Size?], newcomer: Size, table: [List<Nat>]) -> Bool {
  movers.size == @seats.size and every column, mover in movers {
    if mover is some(row) {
      allows(table, row, column)
        and row < @columns.size
        and (row == newcomer or @columns[row] is not none)
    }
  }
}
