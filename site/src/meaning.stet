// What a condition means in SQL. The claims in the other files are stated in these terms, and none
// of this runs. It's written apart from `evaluate`, and in another way, so that each checks the
// other.
import ./conditions { Condition, Operator }
import ./rows { Row }

// Whether the condition is known to have this answer. It's unknown if it has neither answer.
pub spec fn comes_out(condition: Condition, row: Row, answer: Bool) -> Bool {
  match condition {
    :fixed(is_true) => is_true == answer
    :compare(column, operator, constant) => {
      some(:number(left)) = row.get(column) else return false
      right = constant else return false
      is_in_order(left, operator, right) == answer
    }
    :text_test(column, is_equal, right) => {
      some(:text(left)) = row.get(column) else return false
      if left == right { answer == is_equal } else { answer != is_equal }
    }
    :null_test(column, is_null) => ((row.get(column) is none) == is_null) == answer
    :negation(inner) => comes_out(inner, row, not answer)
    :not_true(inner) => comes_out(inner, row, true) != answer
    // It takes every part to make an AND true or an OR false, and just one for the other answer.
    :group(joiner, parts) => if (joiner == :all_of) == answer {
      every part in parts { comes_out(part, row, answer) }
    } else {
      any part in parts { comes_out(part, row, answer) }
    }
  }
}

pub spec fn is_in_order(left: Int, operator: Operator, right: Int) -> Bool {
  if left < right { return operator is :less | :at_most | :unequal }
  if left > right { return operator is :greater | :at_least | :unequal }
  operator is :equal | :at_most | :at_least
}

// Whether two conditions are both true, both false or both unknown for this row.
pub spec fn agree_on(a: Condition, b: Condition, row: Row) -> Bool {
  comes_out(a, row, true) == comes_out(b, row, true)
    and comes_out(a, row, false) == comes_out(b, row, false)
}

pub spec fn means_the_same(a: Condition, b: Condition) -> Bool {
  every row: Row { agree_on(a, b, row) }
}

pub spec fn passes_just_one(a: Condition, b: Condition, row: Row) -> Bool {
  comes_out(a, row, true) != comes_out(b, row, true)
}

// This is what the page calls "equivalent".
pub spec fn pass_the_same_rows(a: Condition, b: Condition) -> Bool {
  every row: Row { comes_out(a, row, true) == comes_out(b, row, true) }
}

// Whether each is true just where the other is false. They're then unknown for the same rows.
pub spec fn are_opposite(a: Condition, b: Condition) -> Bool {
  every row: Row {
    comes_out(a, row, true) == comes_out(b, row, false)
      and comes_out(a, row, false) == comes_out(b, row, true)
  }
}
