part of checker

spec fn cannot_tell(condition: Condition, a: Row, b: Row) -> Bool {
  comes_out(condition, a, true) == comes_out(condition, b, true)
    and comes_out(condition, a, false) == comes_out(condition, b, false)
}

spec fn stands_for(pair: Pair, sample: Row, row: Row) -> Bool {
  cannot_tell(pair.original, row, sample)
    and cannot_tell(pair.rewrite, row, sample)
    and sample.missing_count() <= row.missing_count()
}

// If none of a condition's tests can tell two rows apart, then nor can the condition.
proof fn alike_rows_agree(condition: Condition, a: Row, b: Row) {
  require every column: Column {
    every mark: Mark {
      if has_mark(condition, column, mark) { look_alike(a.get(column), b.get(column), mark) }
    }
  }

  claim cannot_tell(condition, a, b)

  match condition {
    :fixed(_) | :compare(_, _, _) | :text_test(_, _, _) | :null_test(_, _) => {}
    :negation(inner) | :not_true(inner) => alike_rows_agree(inner, a, b)
    :group(_, parts) => {
      prove every part in parts { cannot_tell(part, a, b) } by { alike_rows_agree(part, a, b) }
    }
  }
}

proof fn stand_in_is_faithful(pair: Pair, row: Row) {
  claim stands_for(pair, pair.stand_in(row), row)

  alike_rows_agree(pair.original, row, pair.stand_in(row))
  alike_rows_agree(pair.rewrite, row, pair.stand_in(row))
}
