// Pads a table of shares, so that each column adds up to a whole number of seats.
//
// A column that holds 2 1/3 rows on average gets 3 seats, and one filler row that takes the missing
// 2/3. The filler spends the rest of its time in a spare column. So if every seat is always taken,
// the column always has 2 or 3 real rows.
import big { Nat }
import ./naturals { minus }

part proofs/padding

pub data Padded { rows: List<List<Nat>>, seats: List<Size> }

pub spec fn cell_value(cells: [Nat], column: Int) -> Int {
  claim result >= 0

  if 0 <= column < cells.size { cells[column].value() } else { 0 }
}

pub spec fn row_sum(cells: [Nat]) -> Int { cells.sum(cell => cell.value()) }

pub spec fn column_sum(table: [List<Nat>], column: Int) -> Int {
  table.sum(cells => cell_value(cells, column))
}

// Each row shares the same total among the columns.
pub spec fn shares_out(table: [List<Nat>], width: Int, total: Int) -> Bool {
  every cells in table { cells.size == width and row_sum(cells) == total }
}

// Each column has exactly `total` for each of its seats.
pub spec fn fills_seats(table: [List<Nat>], seats: [Size], total: Int) -> Bool {
  every column, count in seats { column_sum(table, column) == count * total }
}

pub fn pad(table: [List<Nat>], width: Size, total: Nat) -> Padded {
  proved require total.value() > 0, shares_out(table, width, total.value())
  claim never panics except ["deep recursion"]
  claim terminates
  claim fills_seats(result.rows, result.seats, total.value())
  claim result.seats.size == width + 1 and shares_out(result.rows, width + 1, total.value())
  claim extends(result.rows, table) and rounds_up(result.seats[..width], table, total.value())
  claim rounds_down(result.seats[..width], result.rows[table.size..], table, total.value())

  var rows = table.map(cells => cells + [Nat.zero()]), seats = List<Size>()
  for column in 0..width {
    invariant seats.size == column and shares_out(rows, width + 1, total.value())
    invariant extends(rows, table) and rounds_up(seats, table, total.value())
    invariant fills_seats(rows, seats, total.value())
    invariant rounds_down(seats, rows[table.size..], table, total.value())
    invariant every later in column..width {
      column_sum(rows, later) == column_sum(table, later) and takers(rows[table.size..], later) == 0
    }

    average = add_column(table, column).div_rem(total) else panic("the total isn't zero")
    prove average.quotient.value() <= table.size by {
      column_is_bounded(table, width, total.value(), column)
    }

    whole = Size(average.quotient.to_u64() else panic("a column holds no more than all the rows"))
    if average.remainder.is_zero() {
      seats.push(whole)
    } else {
      seats.push(whole + 1)
      rows.push(filler(column, width, average.remainder, total))
    }
  }

  proof spare_column_takes_the_rest(rows, seats, total.value())
  prove seats.sum() <= rows.size
  seats.push(rows.size - seats.sum())
  Padded { rows, seats }
}

pub spec fn extends(padded: [List<Nat>], table: [List<Nat>]) -> Bool {
  padded.size >= table.size and every row, cells in table {
    every column in 0..=cells.size { cell_value(padded[row], column) == cell_value(cells, column) }
  }
}

// No column has a whole seat more than it needs on average.
pub spec fn rounds_up(seats: [Size], table: [List<Nat>], total: Int) -> Bool {
  every column, count in seats { count * total < column_sum(table, column) + total }
}

// The seats that no filler can take are less than a whole seat short of a column's average.
pub spec fn rounds_down(
  seats: [Size],
  fillers: [List<Nat>],
  table: [List<Nat>],
  total: Int,
) -> Bool {
  every column, count in seats {
    (count - takers(fillers, column)) * total > column_sum(table, column) - total
  }
}

// How many of the rows have a share of the column.
pub spec fn takers(rows: [List<Nat>], column: Int) -> Int {
  rows.count(cells => cell_value(cells, column) > 0)
}

fn add_column(table: [List<Nat>], column: Size) -> Nat {
  proved require every cells in table { column < cells.size }
  claim never panics
  claim result.value() == column_sum(table, column)

  var sum = Nat.zero()
  for cells in table { sum = sum.add(cells[column]) }
  sum
}

fn filler(column: Size, width: Size, used: Nat, total: Nat) -> List<Nat> {
  proved require column < width, used.value() <= total.value()
  claim result.size == width + 1 and row_sum(result) == total.value()
  claim every other in 0..width {
    cell_value(result, other) == if other == column { total.value() - used.value() } else { 0 }
  }

  var cells = List.filled(width, Nat.zero())
  cells[column] = minus(total, used)
  cells.push(used)
  cells
}
