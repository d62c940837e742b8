// Tries every mix of the columns' samples, of which there can be over 100,000, without judging
// each.
//
// The columns get their values one at a time, and each filter is cut down to what's still
// undecided. Rows that leave the same two filters must end alike, so only the first of them is
// carried on.
import ./conditions { Condition }
import ./rows { Column, Row, Value }
import ./truth { Truth }

// It stands for `count` mixes, of which `row` is the first, and has what they leave of each filter.
pub data Branch { row: Row, count: Int, original: Condition, rewrite: Condition }

// Gives each branch each of the samples in this column, and merges those that are then alike.
pub fn branch_out(branches: [Branch], column: Column, samples: [Value?]) -> List<Branch> {
  var merged = Map<(Condition, Condition, (Int, Int)), Branch>()
  for branch in branches {
    for sample in samples {
      next = branch.given(column, sample)
      likeness = (next.original, next.rewrite, next.row.oddness())
      if edit merged.get(likeness) is some(earlier) {
        earlier.count += next.count
      } else {
        merged[likeness] = next
      }
    }
  }

  merged.values()
}

fn Branch.given(self, column: Column, value: Value?) -> Branch {
  row = @row.with_value(column, value)
  Branch {
    row,
    count: @count,
    original: settle(@original, column, row),
    rewrite: settle(@rewrite, column, row),
  }
}

// What's left of a condition once this column has the value that it has in `known`.
fn settle(condition: Condition, column: Column, known: Row) -> Condition {
  match condition {
    :compare(tested, _, _) | :text_test(tested, _, _) | :null_test(tested, _) if tested == column =>
      always(condition.evaluate(known))
    :negation(inner) => {
      rest = settle(inner, column, known)
      if answer_of(rest) is some(truth) { always(truth.negated()) } else { :negation(rest) }
    }
    :not_true(inner) => {
      rest = settle(inner, column, known)
      if answer_of(rest) is some(truth) { always(truth.is_not_true()) } else { :not_true(rest) }
    }
    :group(joiner, parts) => {
      var rests = List<Condition>()
      for part in parts {
        rest = settle(part, column, known)
        if rest is :fixed(is_true) {
          if is_true == (joiner == :any_of) { return rest }
        } else {
          rests.push(rest)
        }
      }

      if not rests.is_empty() and rests.all(rest => rest is :compare(_, _, none)) {
        return always(:unknown)
      }

      Condition.joining(joiner, rests)
    }
    else => condition
  }
}

fn always(truth: Truth) -> Condition {
  if truth == :unknown { :compare(:first, :equal, none) } else { :fixed(truth == :yes) }
}

// It's none unless the condition plainly has one value for every row.
fn answer_of(condition: Condition) -> Truth? {
  match condition {
    :fixed(is_true) => Truth.from_bool(is_true)
    :compare(_, _, none) => Truth.unknown
    else => none
  }
}
