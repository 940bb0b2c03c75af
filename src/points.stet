// Amounts of points, and the one rule by which they're compared: two that are less than a millionth
// of a point apart count as equal.

// In trillionths, so that the rounding in a sum of many losses stays far under the margin. A pinned
// lamp can be any number of stages out of place, so its points needn't fit in an Int.
pub type Points = i128

pub const one_point: Points = 1_000_000_000_000

pub const margin: Points = one_point / 1_000_000

// Use this in place of `>`, since equal losses can differ in their last digits.
pub fn exceeds(amount: Points, other: Points) -> Bool { amount - other >= margin }

// The nearest whole number of units. An amount that ties with a half goes up.
pub fn rounded(amount: Points, unit: Points) -> i128 { (amount + unit / 2 + margin - 1) / unit }

// Whether the first amount is higher, but by less than a millionth of a point.
pub spec fn is_just_over(amount: Int, other: Int) -> Bool {
  0 < 1_000_000 * (amount - other) < one_point
}

pub spec fn is_top_of_tie(amounts: [Points], top: Points) -> Bool {
  every amount in amounts { not is_just_over(amount, top) }
}

// Whether `high` is more than `low`, and doesn't tie with it, even by way of other amounts.
pub spec fn is_above(amounts: [Points], high: Points, low: Points) -> Bool {
  any top in amounts { low <= top < high and is_top_of_tie(amounts, top) }
}

// The ties among some amounts. A sort needs equality to carry over, so a run of amounts in which
// each counts as equal to the next is one tie.
type Ties {
  // Each amount that isn't the lowest of its tie, with the one that is. There are usually few.
  lowest_of: Map<Points, Points>,
}

// The one value that all the amounts in this one's tie share. These can be compared as usual.
fn Ties.evened(self, amount: Points) -> Points { @lowest_of.get(amount) else amount }

fn Ties.among(take amounts: List<Points>) -> Ties {
  claim every high in old amounts {
    every low in old amounts {
      (result.evened(high) > result.evened(low)) == is_above(old amounts, high, low)
    }
  }

  amounts.sort()
  var ties = Ties { lowest_of: Map() }, lowest: Points = 0
  for at, amount in amounts {
    invariant at == 0 or lowest == ties.evened(amounts[at - 1])
    invariant every key, value in ties.lowest_of { at > 0 and value < key <= amounts[at - 1] }
    invariant every done in 0..at { ties.evened(amounts[done]) <= lowest }
    invariant every high in 0..at {
      every low in 0..at {
        (ties.evened(amounts[high]) > ties.evened(amounts[low]))
          == is_above(old amounts, amounts[high], amounts[low])
      }
    }

    if at == 0 or exceeds(amount, amounts[at - 1]) { lowest = amount }
    if amount != lowest { ties.lowest_of[amount] = lowest }
  }

  ties
}

// Which amounts tie doesn't depend on their order, so the ties that were found before a sort hold
// after it.
proof fn ties_ignore_order(amounts: [Points], shuffled: [Points]) {
  require every amount in amounts { shuffled.has(amount) }
  require every amount in shuffled { amounts.has(amount) }
  claim every high in shuffled {
    every low in shuffled {
      is_above(shuffled, high, low) == is_above(amounts, high, low)
    }
  }
}

// Whether no amount is above one that comes before it.
pub spec fn is_highest_first(amounts: [Points]) -> Bool {
  every later in 0..amounts.size {
    every earlier in 0..later { not is_above(amounts, amounts[later], amounts[earlier]) }
  }
}

pub trait Scored { score(self) -> Points }

// Sorts the items by their points, the highest first. Those that tie keep their order.
pub fn sort_highest_first<T: Scored>(edit items: List<T>) {
  claim is_permutation(items, old items)
  claim is_highest_first(items.map(item => item.score()))

  // One item is before another only if it's above it, or was before it already.
  claim every later in 0..items.size {
    every earlier in 0..later {
      is_above(items.map(item => item.score()), items[earlier].score(), items[later].score())
        or any second in 0..items.size {
          any first in 0..second {
            identical((old items)[first], items[earlier])
              and identical((old items)[second], items[later])
          }
        }
    }
  }

  spec unsorted = items.map(item => item.score())
  ties = Ties.among(items.map(item => item.score()))
  items.sort_by(item => -ties.evened(item.score()))
  proof ties_ignore_order(unsorted, items.map(item => item.score()))
}

// Whether no amount is above the one at this position, which is above all that come before it.
pub spec fn is_first_highest(amounts: [Points], position: Int) -> Bool {
  0 <= position < amounts.size
    and (every amount in amounts { not is_above(amounts, amount, amounts[position]) })
    and every at in 0..position { is_above(amounts, amounts[position], amounts[at]) }
}

pub fn first_highest(amounts: [Points]) -> Int {
  require amounts.size > 0
  claim is_first_highest(amounts, result)

  ties = Ties.among(amounts)
  amounts.find_max_by(amount => ties.evened(amount)) else panic("there's an amount")
}

// Gives all the amounts that tie one value, for code that can't compare them by the rule.
pub fn even_out(edit rows: List<List<Points>>) {
  ties = Ties.among(rows.flat_map(row => row))
  for edit row in rows {
    for edit amount in row { amount = ties.evened(amount) }
  }
}

test "amounts tie if they're under a millionth apart, or are linked by others that are" {
  amounts: List<Points> = [2_999_998, 999_999, 0, 1_999_998, 999_999]
  ties = Ties.among(amounts)
  expect amounts.map(amount => ties.evened(amount)) == [2_999_998, 0, 0, 0, 0]
}

test "amounts that tie are evened out, across rows" {
  var rows: List<List<Points>> = [[2_999_998, 999_999], [0, 1_999_998]]
  even_out(edit rows)
  expect rows == [[2_999_998, 0], [0, 0]]
}
