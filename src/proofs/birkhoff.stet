// Why there's always another layer. A table in which every row and every seat has the same weight
// meets Hall's condition, and peeling a layer off leaves such a table.
part of birkhoff

proof fn even_table_has_room(table: [List<Nat>], seats: [Size], weight: Int) {
  require weight > 0, shares_out(table, seats.size, weight), fills_seats(table, seats, weight)
  claim seating.has_room(table, seats)

  prove every chosen: List<Bool> {
    seating.confined_count(table, chosen) <= seating.seats_among(seats, chosen)
  } by {
    confined_rows_weigh(table, seats.size, weight, chosen)
    sum_scaled(
      range_list(0, seats.size),
      weight,
      column => if is_chosen(chosen, column) { seats.get(column) else 0 } else { 0 },
      column => sum_if_chosen(table, chosen, column),
    )
  }
}

spec fn sum_if_chosen(table: [List<Nat>], chosen: [Bool], column: Int) -> Int {
  if is_chosen(chosen, column) { column_sum(table, column) } else { 0 }
}

// The chosen columns hold the whole weight of each row that's confined to them.
proof fn confined_rows_weigh(table: [List<Nat>], width: Int, weight: Int, chosen: [Bool]) {
  require width >= 0, shares_out(table, width, weight)
  claim weight * seating.confined_count(table, chosen)
    <= range_list(0, width).sum(column => sum_if_chosen(table, chosen, column))

  if table.size > 0 {
    earlier = table[..table.size - 1]
    last = table[table.size - 1]
    confined_rows_weigh(earlier, width, weight, chosen)
    last_row_adds(table, chosen, width)
  }
}

proof fn last_row_adds(table: [List<Nat>], chosen: [Bool], count: Int) {
  require table.size > 0, 0 <= count <= table[table.size - 1].size
  decreases count

  spec earlier = table[..table.size - 1]
  spec last = table[table.size - 1]
  claim range_list(0, count).sum(column => sum_if_chosen(table, chosen, column))
    >= range_list(0, count).sum(column => sum_if_chosen(earlier, chosen, column))
      + if seating.is_confined(last, chosen) { row_sum(last[..count]) } else { 0 }

  if count > 0 { last_row_adds(table, chosen, count - 1) }
}

proof fn every_seat_is_taken(table: [List<Nat>], seated: Seating, weight: Int) {
  require weight > 0, seated.suits(table), every place in seated.columns { place is not none }
  require shares_out(table, seated.seats.size, weight), fills_seats(table, seated.seats, weight)
  claim every column, count in seated.seats { headcount(seated.columns, column) == count }

  padding.columns_add_up(table, seated.seats.size, weight)
  padding.seats_add_up(table, seated.seats, weight)
  seated.leaves_no_seat_free()
}

proof fn peeling_keeps_seats_filled(
  before: [List<Nat>],
  after: [List<Nat>],
  places: [Size?],
  seats: [Size],
  total: Int,
  weight: Int,
) {
  require fills_seats(before, seats, total), are_peeled(before, after, places, seats.size, weight)
  require every column, count in seats { headcount(places, column) == count }
  claim fills_seats(after, seats, total - weight)

  prove every column, count in seats { column_sum(after, column) == count * (total - weight) } by {
    column_loses(before, after, places, seats.size, weight, column)
  }
}

spec fn are_peeled(
  before: [List<Nat>],
  after: [List<Nat>],
  places: [Size?],
  width: Int,
  weight: Int,
) -> Bool {
  before.size == after.size == places.size and every row, cells in after {
    cells.size == width and is_peeled(before[row], cells, places[row], weight)
  }
}

proof fn column_loses(
  before: [List<Nat>],
  after: [List<Nat>],
  places: [Size?],
  width: Int,
  weight: Int,
  column: Int,
) {
  require are_peeled(before, after, places, width, weight), 0 <= column < width
  claim column_sum(after, column) == column_sum(before, column) - weight * headcount(places, column)

  if places.size > 0 {
    last = places.size - 1
    column_loses(before[..last], after[..last], places[..last], width, weight, column)
  }
}

// What's left of a table has no share that the table lacks.
spec fn is_within(left: [List<Nat>], table: [List<Nat>]) -> Bool {
  left.size == table.size and every row, cells in left {
    every column, cell in cells { cell.value() <= cell_value(table[row], column) }
  }
}

proof fn fillers_take_few_seats(
  padded: [List<Nat>],
  left: [List<Nat>],
  seated: Seating,
  real_rows: Int,
  column: Int,
) {
  require is_within(left, padded), seated.suits(left), 0 <= real_rows <= padded.size
  claim 0
    <= headcount(seated.columns, column) - headcount(seated.columns[..real_rows], column)
    <= padding.takers(padded[real_rows..], column)
}

proof fn between_is_rounded(count: Int, low: Int, high: Int, part: Int, whole: Int) {
  require whole > 0, low <= count <= high, low * whole > part - whole, high * whole < part + whole
  claim is_rounded(count, part, whole)
}
