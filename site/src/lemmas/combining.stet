part of combining

spec fn is_test_of(column: Column, part: Condition) -> Bool {
  part is :compare(own, _, _) | :text_test(own, _, _) | :null_test(own, _) and own == column
}

spec fn may_replace_a_test(column: Column, part: Condition) -> Bool {
  is_test_of(column, part) or part is :fixed(_)
}

// Whether `after` is `before`, except that a test of this column may have gone, or have given its
// place to another, or to TRUE or FALSE.
spec fn keeps_the_others(column: Column, before: [Condition], after: [Condition]) -> Bool {
  [was, ..] = before else return after.is_empty()
  if is_test_of(column, was) and keeps_the_others(column, before[1..], after) { return true }

  [now, ..] = after else return false
  (now == was or (is_test_of(column, was) and may_replace_a_test(column, now)))
    and keeps_the_others(column, before[1..], after[1..])
}

spec fn has_pair(joiner: Joiner, column: Column, parts: [Condition]) -> Bool {
  any first in 0..parts.size { not has_no_partner(joiner, column, parts, first, parts.size) }
}

// Whether no part after `first` and before `end` combines with it.
spec fn has_no_partner(
  joiner: Joiner,
  column: Column,
  parts: [Condition],
  first: Int,
  end: Int,
) -> Bool {
  every second in first + 1..end {
    single_test(joiner, column, parts[first], parts[second]) is none
  }
}

proof fn nothing_changed(column: Column, parts: [Condition]) {
  claim keeps_the_others(column, parts, parts)

  if not parts.is_empty() { nothing_changed(column, parts[1..]) }
}

proof fn one_test_replaced(
  column: Column,
  before: [Condition],
  after: [Condition],
  at: Int,
  next: [Condition],
) {
  require keeps_the_others(column, before, after)
  require 0 <= at < after.size and is_test_of(column, after[at])
  require next.size == after.size and may_replace_a_test(column, next[at])
  require every other in 0..after.size { other == at or next[other] == after[other] }
  claim keeps_the_others(column, before, next)

  if is_test_of(column, before[0]) and keeps_the_others(column, before[1..], after) {
    one_test_replaced(column, before[1..], after, at, next)
  } else if at > 0 {
    one_test_replaced(column, before[1..], after[1..], at - 1, next[1..])
  }
}

proof fn one_test_removed(column: Column, before: [Condition], after: [Condition], at: Int) {
  require keeps_the_others(column, before, after)
  require 0 <= at < after.size and is_test_of(column, after[at])
  claim keeps_the_others(column, before, after[..at] + after[at + 1..])

  if is_test_of(column, before[0]) and keeps_the_others(column, before[1..], after) {
    one_test_removed(column, before[1..], after, at)
  } else if at > 0 {
    one_test_removed(column, before[1..], after[1..], at - 1)
  }
}
