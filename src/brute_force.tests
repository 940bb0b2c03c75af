// A slow, plain search, for the tests of the solver and of the matching to compare with.

// The greatest total, found by trying every way to pair the rows with the columns that aren't
// taken.
pub fn best_total(savings: [List<F64>], taken: List<Int>) -> F64 {
  row = savings.first() else return 0.0
  var best = best_total(savings[1..], taken)
  for column, saving in row {
    if not taken.has(column) {
      best = max(best, saving + best_total(savings[1..], taken + [column]))
    }
  }

  best
}
