// What the size limit, the exercises' goals and combining measure in a condition. As with
// meaning.stet, claims are stated in these terms, and none of this runs.
import ./conditions { Condition }
import ./rows { Value }

pub spec fn tests_in(condition: Condition) -> Int {
  match condition {
    :fixed(_) | :compare(_, _, _) | :text_test(_, _, _) | :null_test(_, _) => 1
    :negation(inner) | :not_true(inner) => tests_in(inner)
    :group(_, parts) => parts.sum(part => tests_in(part))
  }
}

// The NULL of `= NULL` is a constant, and that of IS NULL isn't.
pub spec fn constants_in(condition: Condition) -> Int {
  match condition {
    :compare(_, _, _) | :text_test(_, _, _) => 1
    :fixed(_) | :null_test(_, _) => 0
    :negation(inner) | :not_true(inner) => constants_in(inner)
    :group(_, parts) => parts.sum(part => constants_in(part))
  }
}

// IS NOT NULL is a test, and doesn't count.
pub spec fn has_negation(condition: Condition) -> Bool {
  match condition {
    :fixed(_) | :compare(_, _, _) | :text_test(_, _, _) | :null_test(_, _) => false
    :negation(_) | :not_true(_) => true
    :group(_, parts) => any part in parts { has_negation(part) }
  }
}

// A lone test takes up one level.
pub spec fn is_no_deeper_than(condition: Condition, levels: Int) -> Bool {
  if levels < 1 { return false }
  match condition {
    :fixed(_) | :compare(_, _, _) | :text_test(_, _, _) | :null_test(_, _) => true
    :negation(inner) | :not_true(inner) => is_no_deeper_than(inner, levels - 1)
    :group(_, parts) => every part in parts { is_no_deeper_than(part, levels - 1) }
  }
}

// Whether some test compares a column with this constant. NULL is none.
pub spec fn mentions(condition: Condition, constant: Value?) -> Bool {
  match condition {
    :compare(_, _, none) => constant is none
    :compare(_, _, some(steps)) => constant is some(:number(own)) and own == steps
    :text_test(_, _, text) => constant is some(:text(own)) and own == text
    :fixed(_) | :null_test(_, _) => false
    :negation(inner) | :not_true(inner) => mentions(inner, constant)
    :group(_, parts) => any part in parts { mentions(part, constant) }
  }
}
