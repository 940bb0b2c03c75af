// Pairs rows with columns so as to save the most, by way of the graph library's solver.
import graph
import ./points { Points, even_out }

// The savings as `best_pairs` takes them. It can't compare them by the rule for ties, so those that
// tie are given one value. Otherwise a trillionth of a point, left over from rounding, could decide
// which of two equal lamps is used.
pub fn comparable(take savings: List<List<Points>>) -> List<List<F64>> {
  even_out(edit savings)
  savings.map(row => row.map(saving => F64(saving)))
}

// Whether no position is in the list twice.
pub spec fn has_no_repeats(positions: [Size?]) -> Bool {
  every later in 0..positions.size {
    every earlier in 0..later {
      positions[later] is none or positions[earlier] != positions[later]
    }
  }
}

// The solver promises to use each column once, but has no claim that says so.
fn check_no_repeats(pairs: [Size?]) {
  claim has_no_repeats(pairs)

  for row, pair in pairs {
    if pair is not none and pairs[..row].has(pair) { panic("the solver gave a column to two rows") }
  }
}

// Gives each row at most one column, and no column twice, for the greatest total saving. A pair
// that saves nothing isn't made.
pub fn best_pairs(savings: [List<F64>], columns: Size) -> List<Size?> {
  claim result.size == savings.size
  claim every row, pair in result {
    if pair is some(column) {
      column < columns and column < savings[row].size and savings[row][column] > 0.0
    }
  }

  claim has_no_repeats(result)

  all_savings = savings.flat_map(row => row.map(saving => max(saving, 0.0)))
  greatest = all_savings.max() else 0.0
  if greatest == 0.0 { return List.filled(savings.size, none) }

  // The solver looks for the lowest total of whole numbers. So it's given how far each saving falls
  // short of the greatest, spread over all of a u32.
  shortfalls = all_savings.map(saving => {
    steps = ((1.0 - saving / greatest) * F64(u32.max_value())).round().to_int()
    u32(steps else panic("no saving is above the greatest"))
  })

  assigned = graph.min_cost_assignment(savings.size, columns, shortfalls)
  pairs: List<Size?> = List.filled_by(savings.size, row => {
    column = Size(try assigned[row])
    if column >= columns { panic("the solver only assigns columns that exist") }
    if savings[row][column] > 0.0 { column } else { none }
  })

  check_no_repeats(pairs)
  pairs
}
