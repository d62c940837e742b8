// The rewrite that combines the tests of one column, a pair at a time.
import ./conditions { Condition, Operator }
import ./meaning { means_the_same }
import ./rows { Column, Value }
import ./shape { mentions, tests_in }
import ./truth { Joiner }

part lemmas/combining

// price > 10 AND rating < 4 AND price > 20 becomes price > 20 AND rating < 4. It's none unless the
// condition is a group with a pair to combine.
pub fn combine(condition: Condition, column: Column) -> Condition? {
  claim if result is some(after) { means_the_same(after, condition) }
  claim if result is some(after) { tests_in(after) < tests_in(condition) }
  claim if result is some(after) {
    every constant: Value? {
      if mentions(after, constant) { mentions(condition, constant) }
    }
  }

  // It fits any group that has a pair, leaves no pair, and keeps the other parts in their order.
  claim (result is not none) == (condition is :group(own, all) and has_pair(own, column, all))
  claim if result is some(after) and condition is :group(own, before) {
    if after is :group(kept, rest) {
      kept == own
        and rest.size > 1
        and keeps_the_others(column, before, rest)
        and not has_pair(own, column, rest)
    } else {
      keeps_the_others(column, before, [after])
    }
  }

  :group(joiner, parts) = condition else return none

  var left = parts
  proof nothing_changed(column, parts)
  while earliest_pair(joiner, column, left) is some((first, second, test)) {
    invariant means_the_same(:group(joiner, left), condition)
    invariant left.size <= parts.size
    invariant if left.size == parts.size {
      left == parts
    } else {
      has_pair(joiner, column, parts) and (any part in left { may_replace_a_test(column, part) })
    }

    invariant left.sum(part => tests_in(part)) - left.size == tests_in(condition) - parts.size
    invariant every constant: Value? {
      if mentions(:group(joiner, left), constant) { mentions(condition, constant) }
    }

    invariant keeps_the_others(column, parts, left)

    spec was = left
    left[first] = test
    proof one_test_replaced(column, parts, was, first, left)
    proof one_test_removed(column, parts, left, second)
    _ = left.remove(second)
  }

  if left.size == parts.size { return none }
  Condition.joining(joiner, left)
}

// The places of the earliest test that has a partner and of its earliest partner, and their test.
fn earliest_pair(joiner: Joiner, column: Column, parts: [Condition]) -> (Size, Size, Condition)? {
  claim (result is not none) == has_pair(joiner, column, parts)
  claim if result is some((i, j, test)) {
    i < j < parts.size
      and single_test(joiner, column, parts[i], parts[j]) == test
      and has_no_partner(joiner, column, parts, i, j)
      and every earlier in 0..i { has_no_partner(joiner, column, parts, earlier, parts.size) }
  }

  for first in 0..parts.size {
    for second in first + 1..parts.size {
      test = single_test(joiner, column, parts[first], parts[second]) else continue
      return (first, second, test)
    }
  }

  none
}

// The one test that can stand for two tests of a column, if there is one.
//
// It has to agree with them on a missing value too. A comparison is unknown there, so two of them
// never make TRUE or FALSE, and none combines with IS NULL or IS NOT NULL.
fn single_test(joiner: Joiner, column: Column, first: Condition, second: Condition) -> Condition? {
  claim if result is some(test) { means_the_same(test, :group(joiner, [first, second])) }
  claim if result is some(test) {
    is_test_of(column, first) and is_test_of(column, second) and may_replace_a_test(column, test)
  }

  claim if result is some(test) {
    every constant: Value? {
      if mentions(test, constant) { mentions(first, constant) or mentions(second, constant) }
    }
  }

  if first.tested_column() != column or second.tested_column() != column { return none }
  if first == second { return first }

  match (first, second) {
    (:null_test(_, _), :null_test(_, _)) => Condition.fixed(joiner == :any_of)
    (:compare(_, _, none), :compare(_, _, none)) => first
    (:compare(_, a, some(m)), :compare(_, b, some(n))) if m == n =>
      Condition.compare(column, try joined_operator(joiner, a, b), m)
    // If just one of them settles the group for the numbers between the constants, it also does at
    // the other's constant and beyond. So the other adds nothing.
    (:compare(_, a, some(m)), :compare(_, b, some(n))) => match (
      settles(joiner, a, m < n),
      settles(joiner, b, n < m),
    ) {
      (true, false) => first
      (false, true) => second
      else => none
    }
    // Whatever equals one text is unequal to any other, so the = is the stricter test.
    (:text_test(_, a, m), :text_test(_, b, n)) if a != b and m != n => if a == (joiner == :all_of) {
      first
    } else {
      second
    }
    else => none
  }
}

// Whether a comparison accepts the values below its constant, the constant, and those above it.
table accepted(operator: Operator) -> (Bool, Bool, Bool) {
  :equal    => (false, true, false)
  :unequal  => (true, false, true)
  :less     => (true, false, false)
  :at_most  => (true, true, false)
  :greater  => (false, false, true)
  :at_least => (false, true, true)
}

// Two comparisons with the same constant. No operator accepts every value, or none.
fn joined_operator(joiner: Joiner, a: Operator, b: Operator) -> Operator? {
  (x, y) = (accepted(a), accepted(b))
  joined = if joiner == :all_of {
    (x.0 and y.0, x.1 and y.1, x.2 and y.2)
  } else {
    (x.0 or y.0, x.1 or y.1, x.2 or y.2)
  }

  Operator.all.first_where(operator => accepted(operator) == joined)
}

// Whether a comparison makes an AND false, or an OR true, on one side of its constant.
fn settles(joiner: Joiner, operator: Operator, is_above: Bool) -> Bool {
  (below, _, above) = accepted(operator)
  (if is_above { above } else { below }) == (joiner == :any_of)
}
