// The rewrites that move a negation. Each gives none for a condition that it doesn't fit.
import ./conditions { Condition, Operator }
import ./meaning { are_opposite, means_the_same }

table flipped(operator: Operator) -> Operator {
  :equal    => :unequal
  :unequal  => :equal
  :less     => :at_least
  :at_most  => :greater
  :greater  => :at_most
  :at_least => :less
}

// What NOT (condition) becomes when the NOT moves down one level.
fn opposite(condition: Condition) -> Condition {
  claim are_opposite(result, condition)

  match condition {
    :fixed(is_true) => :fixed(not is_true)
    :compare(column, operator, constant) => :compare(column, flipped(operator), constant)
    :text_test(column, is_equal, text) => :text_test(column, not is_equal, text)
    :null_test(column, is_null) => :null_test(column, not is_null)
    :negation(inner) => inner
    :not_true(_) => :negation(condition)
    :group(joiner, parts) => :group(joiner.opposite(), parts.map(part => Condition.negation(part)))
  }
}

pub fn push_not(condition: Condition) -> Condition? {
  claim if result is some(after) { means_the_same(after, condition) }

  :negation(inner) = condition else return none
  opposite(inner)
}

// Moves every NOT down until it's gone, or it meets an IS NOT TRUE.
pub fn push_every_not(condition: Condition, is_negated: Bool = false) -> Condition {
  claim if is_negated { are_opposite(result, condition) } else { means_the_same(result, condition) }

  match condition {
    :negation(inner) => push_every_not(inner, is_negated: not is_negated)
    :group(joiner, parts) => {
      pushed = parts.map(part => push_every_not(part, is_negated: is_negated))
      :group(if is_negated { joiner.opposite() } else { joiner }, pushed)
    }
    :not_true(inner) => {
      pushed = Condition.not_true(push_every_not(inner))
      if is_negated { :negation(pushed) } else { pushed }
    }
    else => if is_negated { opposite(condition) } else { condition }
  }
}

// This is De Morgan's law, backward.
pub fn pull_not(condition: Condition) -> Condition? {
  claim if result is some(after) { means_the_same(after, condition) }

  :group(joiner, parts) = condition else return none
  Condition.negation(:group(joiner.opposite(), parts.map(opposite)))
}

// Moves an IS NOT TRUE down one level. Unlike NOT, it's true of a missing value, so a comparison
// needs an IS NULL beside it.
pub fn spell_out(condition: Condition) -> Condition? {
  claim if result is some(after) { means_the_same(after, condition) }

  :not_true(inner) = condition else return none
  match inner {
    :fixed(_) | :null_test(_, _) => opposite(inner)
    :compare(_, _, none) => Condition.fixed(true)
    :compare(column, _, _) | :text_test(column, _, _) =>
      Condition.group(:any_of, [opposite(inner), :null_test(column, true)])
    :group(joiner, parts) =>
      Condition.group(joiner.opposite(), parts.map(part => Condition.not_true(part)))
    :negation(_) | :not_true(_) => none
  }
}
