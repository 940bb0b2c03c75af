import ./brute_force { best_total }

type Side = Int where 0 <= it <= 5

test "no other pairing saves more" (rows: Side, columns: Side, cells: [i8; 25]) {
  savings = List.filled_by(rows, row => List.filled_by(columns, at => F64(cells[row * 5 + at])))
  var total = 0.0, taken = Set<Int>()
  for row, pair in best_pairs(savings, columns) {
    column = pair else continue
    expect not taken.has(column) and savings[row][column] > 0.0
    taken.add(column)
    total += savings[row][column]
  }

  expect total == best_total(savings, [])
}
