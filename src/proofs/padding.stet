// Lemmas that add up a table by its rows and by its columns.
part of padding

proof fn column_is_bounded(table: [List<Nat>], width: Int, total: Int, column: Int) {
  require shares_out(table, width, total)
  claim 0 <= column_sum(table, column) <= table.size * total
}

pub proof fn columns_add_up(table: [List<Nat>], width: Int, total: Int) {
  require width >= 0, shares_out(table, width, total)
  claim range_list(0, width).sum(column => column_sum(table, column)) == table.size * total

  sum_by_rows_or_columns(
    table,
    range_list(0, width),
    (cells, column) => cell_value(cells, column),
    cells => row_sum(cells),
    column => column_sum(table, column),
  )
  sum_bounds(table, cells => row_sum(cells), total, total)
}

pub proof fn seats_add_up(table: [List<Nat>], seats: [Size], total: Int) {
  require fills_seats(table, seats, total)
  claim range_list(0, seats.size).sum(column => column_sum(table, column)) == seats.sum() * total

  if seats.size > 0 { seats_add_up(table, seats[..seats.size - 1], total) }
}

proof fn spare_column_takes_the_rest(rows: [List<Nat>], seats: [Size], total: Int) {
  require total > 0, shares_out(rows, seats.size + 1, total), fills_seats(rows, seats, total)
  claim seats.sum() <= rows.size
  claim column_sum(rows, seats.size) == (rows.size - seats.sum()) * total

  columns_add_up(rows, seats.size + 1, total)
  seats_add_up(rows, seats, total)
}
