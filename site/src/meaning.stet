// What a condition means in SQL. The claims in the other files are stated in these terms, and none
// of this runs. It's written apart from `evaluate`, and in another way, so that each checks the
// other.
import ./conditions { Condition, Operator }
import ./rows { Column, Row, Value }
import ./tables { Definition, Table }

// Whether each value is of its column's kind, and keeps to its rules.
pub spec fn is_allowed(table: Table, row: Row) -> Bool {
  every column: Column { may_hold(table.get(column), row.get(column)) }
}

pub spec fn may_hold(definition: Definition, value: Value?) -> Bool {
  match value {
    none => not definition.is_required
    some(:text(_)) => definition.kind == :text
    some(:number(steps)) => definition.kind != :text
      and (if definition.lowest is some(low) { low <= steps })
      and (if definition.highest is some(high) { steps <= high })
  }
}

pub spec fn is_negative(value: Value?) -> Bool { value is some(:number(steps)) and steps < 0 }

pub spec fn missing_in(row: Row) -> Int {
  Int(row.first is none)
    + Int(row.second is none)
    + Int(row.third is none)
    + Int(row.fourth is none)
}

pub spec fn negatives_in(row: Row) -> Int {
  Int(is_negative(row.first))
    + Int(is_negative(row.second))
    + Int(is_negative(row.third))
    + Int(is_negative(row.fourth))
}

// Whether a row has fewer missing values than another, or as many and no more negative ones.
pub spec fn is_no_odder(row: Row, other: Row) -> Bool {
  missing_in(row) < missing_in(other)
    or (missing_in(row) == missing_in(other) and negatives_in(row) <= negatives_in(other))
}

// Whether the condition is known to have this answer. It's unknown if it has neither answer.
pub spec fn comes_out(condition: Condition, row: Row, answer: Bool) -> Bool {
  match condition {
    :fixed(is_true) => is_true == answer
    :compare(column, operator, constant) => {
      left = row.get(column) else return false
      right = constant else return false
      comparison_holds(left, operator, right) == answer
    }
    :text_test(column, is_equal, right) => {
      left = row.get(column) else return false
      if left == :text(right) { answer == is_equal } else { answer != is_equal }
    }
    :null_test(column, is_null) => ((row.get(column) is none) == is_null) == answer
    :negation(inner) => comes_out(inner, row, not answer)
    :not_true(inner) => comes_out(inner, row, true) != answer
    // It takes every part to make an AND true or an OR false, and just one for the other answer.
    :group(joiner, parts) => if (joiner == :all_of) == answer {
      every part in parts { comes_out(part, row, answer) }
    } else {
      any part in parts { comes_out(part, row, answer) }
    }
  }
}

// No allowed row has a text where a number is tested. If one did, it would come after every number,
// as in SQLite, so that only a missing value is ever unknown.
pub spec fn comparison_holds(value: Value, operator: Operator, right: Int) -> Bool {
  left = if value is :number(steps) { steps } else { right + 1 }
  if left < right { return operator is :less | :at_most | :unequal }
  if left > right { return operator is :greater | :at_least | :unequal }
  operator is :equal | :at_most | :at_least
}

// Whether two conditions are both true, both false or both unknown for this row.
pub spec fn agree_on(a: Condition, b: Condition, row: Row) -> Bool {
  comes_out(a, row, true) == comes_out(b, row, true)
    and comes_out(a, row, false) == comes_out(b, row, false)
}

// This holds whatever the table, so it makes no use of any rule.
pub spec fn means_the_same(a: Condition, b: Condition) -> Bool {
  every row: Row { agree_on(a, b, row) }
}

pub spec fn passes_just_one(a: Condition, b: Condition, row: Row) -> Bool {
  comes_out(a, row, true) != comes_out(b, row, true)
}

// This is what the page calls "equivalent".
pub spec fn pass_the_same_rows(table: Table, a: Condition, b: Condition) -> Bool {
  every row: Row {
    if is_allowed(table, row) { comes_out(a, row, true) == comes_out(b, row, true) }
  }
}

// Whether each is true just where the other is false. They're then unknown for the same rows.
pub spec fn are_opposite(a: Condition, b: Condition) -> Bool {
  every row: Row {
    comes_out(a, row, true) == comes_out(b, row, false)
      and comes_out(a, row, false) == comes_out(b, row, true)
  }
}
