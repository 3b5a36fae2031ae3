import ./samples { table_of }

fn layers_of(rows: [List<u64>], width: Size, total: u64) -> List<(u64?, List<Size?>)> {
  layers = decompose(table_of(rows), width, Nat.from_u64(total))
  layers.map(layer => (layer.weight.to_u64(), layer.columns))
}

test "a table with whole columns breaks into permutations" {
  expect layers_of([[1, 2], [2, 1]], 2, 3) == [(1, [0, 1]), (2, [1, 0])]
}

test "a column that holds a row and a half on average always holds one or two" {
  layers = layers_of([[1, 1], [1, 1], [1, 1]], 2, 2)
  expect layers.map(((_, columns)) => columns.count(column => column == 0)).sorted() == [1, 2]
}

test "a table with no rows has one empty layer" { expect layers_of([], 2, 5) == [(5, [])] }
