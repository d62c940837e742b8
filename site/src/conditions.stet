// A filter's condition, as a tree, and its value for a row.
import json { Json }
import ./meaning { comes_out }
import ./rows { Column, Constant, Row }
import ./truth { Joiner, Truth }

pub table Operator | symbol: Str {
  equal            | "="
  unequal          | "<>"
  less             | "<"
  at_most          | "<="
  greater          | ">"
  at_least         | ">="
}

pub Operator is Json

pub type Condition =
  | fixed(Bool)                           // TRUE or FALSE
  | compare(Column, Operator, Constant?)  // price > 20, or price = NULL
  | null_test(Column, is_null: Bool)      // price IS NULL, or price IS NOT NULL
  | negation(Condition)                   // NOT (…)
  | not_true(Condition)                   // (…) IS NOT TRUE
  | group(Joiner, List<Condition>)

pub Condition is Json

fn Operator.accepts(self, value: Int, constant: Int) -> Bool {
  match self {
    :equal => value == constant
    :unequal => value != constant
    :less => value < constant
    :at_most => value <= constant
    :greater => value > constant
    :at_least => value >= constant
  }
}

pub fn Condition.evaluate(self, row: Row) -> Truth {
  claim (result == :yes) == comes_out(self, row, true)
  claim (result == :no) == comes_out(self, row, false)

  match self {
    :fixed(is_true) => Truth.from_bool(is_true)
    :compare(column, operator, constant) => {
      (some(left), some(right)) = (row.get(column), constant) else return :unknown
      Truth.from_bool(operator.accepts(left, right))
    }
    :null_test(column, is_null) => Truth.from_bool((row.get(column) is none) == is_null)
    :negation(inner) => inner.evaluate(row).negated()
    :not_true(inner) => inner.evaluate(row).is_not_true()
    :group(joiner, parts) => joiner.combine(parts.map(part => part.evaluate(row)))
  }
}

// A row passes only when the whole condition is true, so unknown drops it just as false does.
pub fn Condition.passes(self, row: Row) -> Bool {
  claim result == comes_out(self, row, true)

  @evaluate(row) == :yes
}

// A group of these parts, or something simpler that means the same if there are fewer than two.
pub fn Condition.joining(joiner: Joiner, take parts: List<Condition>) -> Condition {
  match parts.size {
    0 => :fixed(joiner == :all_of)
    1 => parts[0]
    else => :group(joiner, parts)
  }
}
