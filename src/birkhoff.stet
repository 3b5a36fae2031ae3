// The Birkhoff-von Neumann decomposition, for columns that hold several rows. It breaks a table of
// shares into layers, each of which puts every row in one column.
import big { Nat }
import ./naturals { minus }
import ./padding { Padded, cell_value, column_sum, fills_seats, row_sum, shares_out }
import ./seating { Seating, allows, headcount, is_at, is_chosen }

part proofs/birkhoff

pub data Layer { weight: Nat, columns: List<Size?> }

pub spec fn total_weight(layers: [Layer]) -> Int { layers.sum(layer => layer.weight.value()) }

// The weight of the layers that put the row in the column.
pub spec fn weight_at(layers: [Layer], row: Int, column: Int) -> Int {
  layers.sum(layer => if puts(layer.columns, row, column) { layer.weight.value() } else { 0 })
}

pub spec fn puts(places: [Size?], row: Int, column: Int) -> Bool {
  0 <= row < places.size and is_at(places[row], column)
}

// No row sits on a zero, and each column gets its average number of rows, rounded up or down.
pub spec fn Layer.fits(self, table: [List<Nat>], width: Int, total: Int) -> Bool {
  @weight.value() > 0
    and @columns.size == table.size
    and (every row, place in @columns { place is some(column) and allows(table, row, column) })
    and every column in 0..width {
      is_rounded(headcount(@columns, column), column_sum(table, column), total)
    }
}

// The count is `part / whole`, rounded up or down.
pub spec fn is_rounded(count: Int, part: Int, whole: Int) -> Bool {
  part - whole < count * whole < part + whole
}

// Once it's padded, every row of the table has the same weight left, and so has every seat. Hall's
// theorem then says that all the rows can be seated. Each layer empties a cell, so there are no
// more layers than cells.
pub fn decompose(table: [List<Nat>], width: Size, total: Nat) -> List<Layer> {
  proved require total.value() > 0, shares_out(table, width, total.value())
  claim never panics except ["deep recursion"]
  claim terminates
  claim total_weight(result) == total.value()
  claim every row in 0..table.size {
    every column in 0..width {
      weight_at(result, row, column) == cell_value(table[row], column)
    }
  }

  claim every layer in result { layer.fits(table, width, total.value()) }

  Padded { rows, seats } = padding.pad(table, width, total)
  spec padded = rows
  var seated = Seating(rows.size, seats)
  var left = rows, weight_left = total, layers = List<Layer>()
  while not weight_left.is_zero() {
    invariant seated.suits(left) and seated.seats == seats and left.size >= table.size
    invariant shares_out(left, width + 1, weight_left.value())
    invariant fills_seats(left, seats, weight_left.value()) and is_within(left, padded)
    invariant every row in 0..table.size { cell_value(left[row], width) == 0 }

    // The layers and what's left always add up to the table.
    invariant total_weight(layers) + weight_left.value() == total.value()
    invariant every row in 0..table.size {
      every column in 0..width {
        weight_at(layers, row, column) + cell_value(left[row], column)
          == cell_value(table[row], column)
      }
    }

    decreases weight_left.value()

    proof even_table_has_room(left, seats, weight_left.value())
    seated.complete(left)
    proof every_seat_is_taken(left, seated, weight_left.value())
    layer = Layer {
      weight: smallest_cell(left, seated, weight_left),
      columns: seated.columns[..table.size],
    }

    prove every column in 0..width {
      is_rounded(headcount(layer.columns, column), column_sum(table, column), total.value())
    } by {
      fillers_take_few_seats(padded, left, seated, table.size, column)
      between_is_rounded(
        headcount(layer.columns, column),
        seats[column] - padding.takers(padded[table.size..], column),
        seats[column],
        column_sum(table, column),
        total.value(),
      )
    }

    prove every row in 0..table.size {
      every column in 0..width { weight_at(layers, row, column) >= 0 }
    }

    prove layer.fits(table, width, total.value())
    spec unpeeled = left
    spec places = seated.columns
    peel(edit left, edit seated, layer.weight)
    proof peeling_keeps_seats_filled(
      unpeeled,
      left,
      places,
      seats,
      weight_left.value(),
      layer.weight.value(),
    )
    weight_left = minus(weight_left, layer.weight)
    layers.push(layer)
  }

  layers
}

// Returns the smallest cell that a row sits on, or `limit` if none is smaller.
fn smallest_cell(table: [List<Nat>], seated: Seating, limit: Nat) -> Nat {
  proved require seated.suits(table), limit.value() > 0
  claim 0 < result.value() <= limit.value() and all_have(table, seated.columns, result.value())

  var smallest = limit
  for row, place in seated.columns {
    if place is some(column) and table[row][column].compare(smallest) < 0 {
      smallest = table[row][column]
    }
  }

  smallest
}

spec fn all_have(table: [List<Nat>], places: [Size?], weight: Int) -> Bool {
  places.size <= table.size and every row, place in places {
    if place is some(column) { weight <= cell_value(table[row], column) }
  }
}

// Takes the weight from each cell that a row sits on, and unseats the rows whose cell is used up.
fn peel(edit table: List<List<Nat>>, edit seated: Seating, weight: Nat) {
  proved require seated.suits(table), all_have(table, seated.columns, weight.value())
  proved require every place in seated.columns { place is not none }
  claim seated.suits(table) and seated.seats == old seated.seats and table.size == (old table).size
  claim every row, cells in table {
    is_peeled((old table)[row], cells, (old seated).columns[row], weight.value())
  }

  for row in 0..table.size {
    invariant every later in row..table.size {
      table[later] == (old table)[later] and seated.columns[later] == (old seated).columns[later]
    }

    column = seated.columns[row] else panic("every row is seated")
    take_from(edit table[row], column, weight)
    if table[row][column].is_zero() { seated.vacate(row) }
  }
}

fn take_from(edit cells: List<Nat>, column: Size, weight: Nat) {
  proved require column < cells.size, weight.value() <= cells[column].value()
  claim is_peeled(old cells, cells, column, weight.value())

  cells[column] = minus(cells[column], weight)
}

spec fn is_peeled(before: [Nat], after: [Nat], place: Size?, weight: Int) -> Bool {
  after.size == before.size
    and row_sum(after) == row_sum(before) - weight
    and every column, cell in after {
      cell.value() == before[column].value() - if is_at(place, column) { weight } else { 0 }
    }
}
