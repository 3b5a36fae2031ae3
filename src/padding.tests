import ./samples { table_of }

test "only a column that isn't whole gets a filler" {
  padded = pad(table_of([[1, 2, 0], [0, 1, 2]]), 3, Nat.from_u64(3))
  expect padded.seats == [1, 1, 1, 1]
  expect padded.rows == table_of([[1, 2, 0, 0], [0, 1, 2, 0], [2, 0, 0, 1], [0, 0, 1, 2]])
}
