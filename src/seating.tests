import ./samples { table_of }

test "a newcomer displaces a whole chain of rows" {
  var seating = Seating(3, [1, 1, 1])
  seating.complete(table_of([[1, 1, 0], [0, 1, 1], [1, 0, 0]]))
  expect seating.columns == [1, 2, 0]
}

test "a column takes as many rows as it has seats" {
  var seating = Seating(3, [0, 2, 1])
  seating.complete(table_of([[1, 1, 1], [1, 1, 1], [1, 1, 1]]))
  expect seating.columns == [1, 1, 2]
}

test "a row that loses its seat is seated again, and the others move only if they must" {
  var seating = Seating(3, [1, 1, 1])
  seating.complete(table_of([[1, 1, 1], [1, 1, 1], [1, 1, 1]]))
  seating.vacate(0)
  seating.complete(table_of([[0, 0, 1], [1, 1, 1], [1, 1, 1]]))
  expect seating.columns == [2, 1, 0]
}
