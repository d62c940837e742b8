// The rewrite that combines the tests of one column, a pair at a time.
import ./conditions { Condition, Operator }
import ./meaning { means_the_same }
import ./rows { Column }
import ./truth { Joiner }

// price > 10 AND rating < 4 AND price > 20 becomes price > 20 AND rating < 4. It's none unless the
// condition is a group with a pair to combine.
pub fn combine(condition: Condition, column: Column) -> Condition? {
  :group(joiner, parts) = condition else return none

  var left = parts
  while earliest_pair(joiner, column, left) is some((first, second, test)) {
    left[first] = test
    _ = left.remove(second)
  }

  if left.size == parts.size { return none }
  Condition.joining(joiner, left)
}

// The places of the earliest test that has a partner and of its earliest partner, and their test.
fn earliest_pair(joiner: Joiner, column: Column, parts: [Condition]) -> (Size, Size, Condition)? {
  for first in 0..parts.size {
    for second in first + 1..parts.size {
      test = single_test(joiner, column, parts[first], parts[second]) else continue
      return (first, second, test)
    }
  }

  none
}

// The one test that can stand for two tests of a column, if there is one.
//
// It has to agree with them on a missing value too. A comparison is unknown there, so two of them
// never make TRUE or FALSE, and none combines with IS NULL or IS NOT NULL.
fn single_test(joiner: Joiner, column: Column, first: Condition, second: Condition) -> Condition? {
  claim if result is some(test) { means_the_same(test, :group(joiner, [first, second])) }

  if first.tested_column() != column or second.tested_column() != column { return none }
  if first == second { return first }

  match (first, second) {
    (:null_test(_, _), :null_test(_, _)) => Condition.fixed(joiner == :any_of)
    (:compare(_, _, none), :compare(_, _, none)) => first
    (:compare(_, a, some(m)), :compare(_, b, some(n))) if m == n =>
      Condition.compare(column, try joined_operator(joiner, a, b), m)
    // If just one of them settles the group for the numbers between the constants, it also does at
    // the other's constant and beyond. So the other adds nothing.
    (:compare(_, a, some(m)), :compare(_, b, some(n))) => match (
      settles(joiner, a, m < n),
      settles(joiner, b, n < m),
    ) {
      (true, false) => first
      (false, true) => second
      else => none
    }
    // Whatever equals one text is unequal to any other, so the = is the stricter test.
    (:text_test(_, a, m), :text_test(_, b, n)) if a != b and m != n => if a == (joiner == :all_of) {
      first
    } else {
      second
    }
    else => none
  }
}

// Whether a comparison accepts the values below its constant, the constant, and those above it.
table accepted(operator: Operator) -> (Bool, Bool, Bool) {
  :equal    => (false, true, false)
  :unequal  => (true, false, true)
  :less     => (true, false, false)
  :at_most  => (true, true, false)
  :greater  => (false, false, true)
  :at_least => (false, true, true)
}

// Two comparisons with the same constant. No operator accepts every value, or none.
fn joined_operator(joiner: Joiner, a: Operator, b: Operator) -> Operator? {
  (x, y) = (accepted(a), accepted(b))
  joined = if joiner == :all_of {
    (x.0 and y.0, x.1 and y.1, x.2 and y.2)
  } else {
    (x.0 or y.0, x.1 or y.1, x.2 or y.2)
  }

  Operator.all.first_where(operator => accepted(operator) == joined)
}

// Whether a comparison makes an AND false, or an OR true, on one side of its constant.
fn settles(joiner: Joiner, operator: Operator, is_above: Bool) -> Bool {
  (below, _, above) = accepted(operator)
  (if is_above { above } else { below }) == (joiner == :any_of)
}
