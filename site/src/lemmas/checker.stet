part of checker

spec fn cannot_tell(condition: Condition, a: Row, b: Row) -> Bool {
  comes_out(condition, a, true) == comes_out(condition, b, true)
    and comes_out(condition, a, false) == comes_out(condition, b, false)
}

spec fn stands_for(pair: Pair, sample: Row, row: Row) -> Bool {
  cannot_tell(pair.original, row, sample)
    and cannot_tell(pair.rewrite, row, sample)
    and is_no_odder(sample, row)
}

// If none of a condition's tests can tell two rows apart, then nor can the condition.
proof fn alike_rows_agree(condition: Condition, a: Row, b: Row) {
  require every column: Column {
    every constant: Constant? {
      if has_constant(condition, column, constant) {
        look_alike(a.get(column), b.get(column), constant)
      }
    }
  }

  claim cannot_tell(condition, a, b)

  match condition {
    :fixed(_) => {}
    :compare(column, _, some(steps)) => {
      prove has_constant(condition, column, some(:number(steps)))
    }
    :text_test(column, _, text) => { prove has_constant(condition, column, some(:text(text))) }
    :compare(column, _, none) | :null_test(column, _) => {}
    :negation(inner) | :not_true(inner) => alike_rows_agree(inner, a, b)
    :group(_, parts) => {
      prove every part in parts { cannot_tell(part, a, b) } by { alike_rows_agree(part, a, b) }
    }
  }
}

// The row that has its first `done` values from `start`, and the others from `rest`.
spec fn spliced(start: Row, done: Int, rest: Row) -> Row {
  Row {
    first: if done > 0 { start.first } else { rest.first },
    second: if done > 1 { start.second } else { rest.second },
    third: if done > 2 { start.third } else { rest.third },
    fourth: if done > 3 { start.fourth } else { rest.fourth },
  }
}

// A branch's filters are what its first `done` values leave of the pair's.
spec fn is_sound(pair: Pair, branch: Branch, done: Int) -> Bool {
  is_allowed(pair.table, branch.row)
    and branch.row == spliced(branch.row, done, pair.table.typical_row())
    and every row: Row {
      every answer: Bool {
        comes_out(branch.original, row, answer)
            == comes_out(pair.original, spliced(branch.row, done, row), answer)
          and comes_out(branch.rewrite, row, answer)
            == comes_out(pair.rewrite, spliced(branch.row, done, row), answer)
      }
    }
}

// Given the rest of this row, the branch ends as the row does, and it's no odder so far.
spec fn leads_to(pair: Pair, branch: Branch, done: Int, row: Row) -> Bool {
  agree_on(branch.original, pair.original, row)
    and agree_on(branch.rewrite, pair.rewrite, row)
    and is_no_odder(branch.row, spliced(row, done, pair.table.typical_row()))
}

spec fn is_complete(pair: Pair, branches: [Branch], done: Int) -> Bool {
  (every branch in branches { is_sound(pair, branch, done) }) and every row: Row {
    if is_allowed(pair.table, row) {
      any branch in branches { leads_to(pair, branch, done, row) }
    }
  }
}

spec fn can_replace(pair: Pair, column: Column, sample: Value?, value: Value?) -> Bool {
  is_as_plain(sample, value) and every constant: Constant? {
    if has_constant(pair.original, column, constant)
        or has_constant(pair.rewrite, column, constant) {
      look_alike(value, sample, constant)
    }
  }
}

spec fn are_enough(pair: Pair, column: Column, samples: [Value?]) -> Bool {
  (every sample in samples { may_hold(pair.table.get(column), sample) }) and every value: Value? {
    if may_hold(pair.table.get(column), value) {
      any sample in samples { can_replace(pair, column, sample, value) }
    }
  }
}

proof fn stays_complete(pair: Pair, branches: [Branch], column: Column, samples: [Value?]) {
  require is_complete(pair, branches, Int(column)) and are_enough(pair, column, samples)
  claim is_complete(pair, branch_out(branches, column, samples), Int(column) + 1)

  grown = branch_out(branches, column, samples)
  prove every branch in branches {
    every sample in samples {
      is_sound(pair, branch.given(column, sample), Int(column) + 1)
    }
  } by {
    stays_sound(pair, branch, column, sample)
  }

  prove every next in grown { is_sound(pair, next, Int(column) + 1) }
  prove every row: Row {
    if is_allowed(pair.table, row) {
      any next in grown { leads_to(pair, next, Int(column) + 1, row) }
    }
  } by {
    if is_allowed(pair.table, row) { one_still_leads(pair, branches, column, samples, row) }
  }
}

// Take the branch that leads to this row with a sample in place of its value, and give it that
// sample.
proof fn one_still_leads(
  pair: Pair,
  branches: [Branch],
  column: Column,
  samples: [Value?],
  row: Row,
) {
  require is_complete(pair, branches, Int(column)) and are_enough(pair, column, samples)
  require is_allowed(pair.table, row)
  claim any next in branch_out(branches, column, samples) {
    leads_to(pair, next, Int(column) + 1, row)
  }

  prove may_hold(pair.table.get(column), row.get(column))

  sample = samples.first_where(it => can_replace(pair, column, it, row.get(column))) else return
  sampled = row.with_value(column, sample)
  prove is_allowed(pair.table, sampled)
  branch = branches.first_where(it => leads_to(pair, it, Int(column), sampled)) else return
  still_leads(pair, branch, column, sample, row)
  prove branch_out(branches, column, samples).has(branch.given(column, sample))
}

proof fn stays_sound(pair: Pair, branch: Branch, column: Column, sample: Value?) {
  require is_sound(pair, branch, Int(column)) and may_hold(pair.table.get(column), sample)
  claim is_sound(pair, branch.given(column, sample), Int(column) + 1)

  prove every row: Row {
    spliced(branch.row, Int(column), row.with_value(column, sample))
      == spliced(branch.row.with_value(column, sample), Int(column) + 1, row)
  }
}

proof fn still_leads(pair: Pair, branch: Branch, column: Column, sample: Value?, row: Row) {
  require is_sound(pair, branch, Int(column)) and can_replace(pair, column, sample, row.get(column))
  require leads_to(pair, branch, Int(column), row.with_value(column, sample))
  claim leads_to(pair, branch.given(column, sample), Int(column) + 1, row)

  alike_rows_agree(pair.original, row, row.with_value(column, sample))
  alike_rows_agree(pair.rewrite, row, row.with_value(column, sample))
}

proof fn merging_keeps_complete(pair: Pair, branches: [Branch], done: Int) {
  require is_complete(pair, branches, done)
  claim is_complete(pair, merge(branches), done)
}

proof fn has_a_branch(pair: Pair, branches: [Branch], row: Row) {
  require is_complete(pair, branches, 4) and is_allowed(pair.table, row)
  claim any branch in branches { stands_for(pair, branch.row, row) }

  branch = branches.first_where(it => leads_to(pair, it, 4, row)) else return
  prove is_sound(pair, branch, 4)
  prove spliced(branch.row, 4, row) == branch.row
  prove every answer: Bool {
    comes_out(branch.original, row, answer) == comes_out(pair.original, branch.row, answer)
      and comes_out(branch.rewrite, row, answer) == comes_out(pair.rewrite, branch.row, answer)
  }
}

spec fn is_sampled(all_samples: [List<Value?>], row: Row, done: Int) -> Bool {
  all_samples.size == 4 and every column: Column {
    if Int(column) < done { all_samples[Int(column)].has(row.get(column)) }
  }
}

proof fn stays_sampled(all_samples: [List<Value?>], branches: [Branch], column: Column) {
  require all_samples.size == 4
  require every branch in branches { is_sampled(all_samples, branch.row, Int(column)) }
  claim every next in branch_out(branches, column, all_samples[Int(column)]) {
    is_sampled(all_samples, next.row, Int(column) + 1)
  }
}
