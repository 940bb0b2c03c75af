// Amounts of points, and the one rule by which they're compared: two that are less than a millionth
// of a point apart count as equal.

// In trillionths, so that the rounding in a sum of many losses stays far under the margin. A pinned
// lamp can be any number of stages out of place, so its points needn't fit in an Int.
pub type Points = i128

pub const one_point: Points = 1_000_000_000_000

pub const margin: Points = one_point / 1_000_000

// Use this in place of `>`, since equal losses can differ in their last digits.
pub fn exceeds(amount: Points, other: Points) -> Bool { amount - other >= margin }

// The nearest whole number of units. An amount that ties with a half goes up.
pub fn rounded(amount: Points, unit: Points) -> i128 { (amount + unit / 2 + margin - 1) / unit }

// Whether the first amount is higher, but by less than a millionth of a point.
pub spec fn is_just_over(amount: Int, other: Int) -> Bool {
  0 < 1_000_000 * (amount - other) < one_point
}

pub spec fn is_top_of_tie(amounts: [Points], top: Points) -> Bool {
  every amount in amounts { not is_just_over(amount, top) }
}

// Whether `high` is more than `low`, and doesn't tie with it, even by way of other amounts.
pub spec fn is_above(amounts: [Points], high: Points, low: Points) -> Bool {
  any top in amounts { low <= top < high and is_top_of_tie(amounts, top) }
}

// The ties among some amounts. A sort needs equality to carry over, so a run of amounts in which
// each counts as equal to the next is one tie.
pub type Ties { pub readonly tops: List<Points> }
  claim every later in 0..@tops.size {
    every earlier in 0..later { @tops[earlier] <= @tops[later] }
  }

pub spec fn Ties.are_among(self, amounts: [Points]) -> Bool {
  (every top in @tops { amounts.has(top) and is_top_of_tie(amounts, top) })
    and every top in amounts { @tops.has(top) or not is_top_of_tie(amounts, top) }
}

pub fn Ties.among(amounts: [Points]) -> Ties {
  claim result.are_among(amounts)

  rising = amounts.sorted()
  var tops = List<Points>()
  for at, amount in rising {
    invariant every top in rising[..at] {
      tops.has(top) or not is_top_of_tie(amounts, top) or rising.get(at) == top
    }

    if at + 1 == rising.size or exceeds(rising[at + 1], amount) { tops.push(amount) }
  }

  Ties { tops }
}

// A key to sort the amounts by. It's higher for more points, and the same for all that tie.
pub fn Ties.height(self, amount: Points) -> Size {
  claim result <= @tops.size
  claim every at, top in @tops { (at < result) == (top < amount) }

  @tops.partition_point(top => top < amount)
}

pub proof fn height_is_by_ties(ties: Ties, amounts: [Points]) {
  require ties.are_among(amounts)
  claim every high in amounts {
    every low in amounts {
      (ties.height(high) > ties.height(low)) == is_above(amounts, high, low)
    }
  }
}

// Whether no amount is above the one at this position, which is above all that come before it.
pub spec fn is_first_highest(amounts: [Points], position: Int) -> Bool {
  0 <= position < amounts.size
    and (every amount in amounts { not is_above(amounts, amount, amounts[position]) })
    and every at in 0..position { is_above(amounts, amounts[position], amounts[at]) }
}

pub fn first_highest(amounts: [Points]) -> Int {
  require amounts.size > 0
  claim is_first_highest(amounts, result)

  ties = Ties.among(amounts)
  amounts.find_max_by(amount => ties.height(amount)) else panic("there's an amount")
}

// Gives all the amounts that tie one value, for code that can't compare them by the rule.
pub fn even_out(edit rows: List<List<Points>>) {
  var rising = rows.flat_map(row => row)
  rising.sort()

  // Few amounts have to change, so this is much quicker than finding each one's tie.
  var lowered = Map<Points, Points>(), lowest: Points = 0
  for at, amount in rising {
    if at == 0 or exceeds(amount, rising[at - 1]) { lowest = amount }
    if amount != lowest { lowered[amount] = lowest }
  }

  for edit row in rows {
    for edit amount in row { amount = lowered.get(amount) else amount }
  }
}

test "amounts tie if they're under a millionth apart, or are linked by others that are" {
  amounts: List<Points> = [2_999_998, 999_999, 0, 1_999_998, 999_999]
  ties = Ties.among(amounts)
  expect amounts.map(amount => ties.height(amount)) == [1, 0, 0, 0, 0]
}

test "amounts that tie are evened out, across rows" {
  var rows: List<List<Points>> = [[2_999_998, 999_999], [0, 1_999_998]]
  even_out(edit rows)
  expect rows == [[2_999_998, 0], [0, 0]]
}
