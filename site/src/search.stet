// Tries every mix of the columns' samples, of which there can be over 100,000, without judging
// each.
//
// The columns get their values one at a time, and each filter is cut down to what's still
// undecided. Rows that leave the same two filters must end alike, so only the first of them is
// carried on.
import ./conditions { Condition }
import ./grouping { joined }
import ./meaning { comes_out }
import ./rows { Column, Row, Value }
import ./truth { Truth }

// It stands for `count` mixes, of which `row` is the first, and has what they leave of each filter.
pub data Branch { row: Row, count: Int, original: Condition, rewrite: Condition }

// Gives each branch each of the samples in this column.
pub fn branch_out(branches: [Branch], column: Column, samples: [Value?]) -> List<Branch> {
  branches.flat_map(branch => samples.map(sample => branch.given(column, sample)))
}

pub fn Branch.given(self, column: Column, value: Value?) -> Branch {
  row = @row.with_value(column, value)
  Branch {
    row,
    count: @count,
    original: settle(@original, column, row),
    rewrite: settle(@rewrite, column, row),
  }
}

type Likeness = (Condition, Condition, (Int, Int))

fn Branch.likeness(self) -> Likeness { (@original, @rewrite, @row.oddness()) }

pub spec fn are_alike(a: Branch, b: Branch) -> Bool {
  a.original == b.original and a.rewrite == b.rewrite and a.row.oddness() == b.row.oddness()
}

pub fn merge(branches: [Branch]) -> List<Branch> {
  // No branch is made up, and none is dropped unless one like it is kept.
  claim every kept in result {
    any branch in branches { branch.row == kept.row and are_alike(branch, kept) }
  }

  claim every branch in branches {
    any kept in result { are_alike(branch, kept) }
  }

  var merged = Map<Likeness, Branch>()
  for at, branch in branches {
    invariant every likeness, kept in merged {
      likeness == kept.likeness()
        and any done in branches { done.row == kept.row and are_alike(done, kept) }
    }

    invariant every done in branches[..at] { merged.has(done.likeness()) }

    likeness = branch.likeness()
    if edit merged.get(likeness) is some(earlier) {
      earlier.count += branch.count
    } else {
      merged[likeness] = branch
    }
  }

  merged.values()
}

// What's left of a condition once this column has the value that it has in `known`.
fn settle(condition: Condition, column: Column, known: Row) -> Condition {
  claim every row: Row {
    every answer: Bool {
      comes_out(result, row, answer)
        == comes_out(condition, row.with_value(column, known.get(column)), answer)
    }
  }

  if condition.tested_column() == column { return always(condition.evaluate(known)) }
  match condition {
    :negation(inner) => {
      rest = settle(inner, column, known)
      if answer_of(rest) is some(truth) { always(truth.negated()) } else { :negation(rest) }
    }
    :not_true(inner) => {
      rest = settle(inner, column, known)
      if answer_of(rest) is some(truth) { always(truth.is_not_true()) } else { :not_true(rest) }
    }
    :group(joiner, parts) => {
      var rests = List<Condition>()
      for at, part in parts {
        invariant every row: Row {
          every answer: Bool {
            joined(joiner, rests, row, answer)
              == joined(joiner, parts[..at], row.with_value(column, known.get(column)), answer)
          }
        }

        rest = settle(part, column, known)
        if rest is :fixed(is_true) {
          if is_true == (joiner == :any_of) { return rest }
        } else {
          rests.push(rest)
        }
      }

      if not rests.is_empty() and rests.all(rest => is_unknown(rest)) { return always(:unknown) }

      Condition.joining(joiner, rests)
    }
    else => condition
  }
}

// A condition can say TRUE and FALSE, but has no case for UNKNOWN, since no filter may hold one. A
// comparison with NULL stands for it here, as that's unknown for every row, whichever its column.
const unknown = Condition.comparing(:first, :equal, none)

fn is_unknown(condition: Condition) -> Bool { condition is :compare(_, _, none) }

fn always(truth: Truth) -> Condition {
  if truth == :unknown { unknown } else { :fixed(truth == :yes) }
}

// It's none unless the condition plainly has one value for every row.
fn answer_of(condition: Condition) -> Truth? {
  if condition is :fixed(is_true) { return Truth.from_bool(is_true) }
  if is_unknown(condition) { Truth.unknown } else { none }
}
