// A filter's condition, as a tree, and its value for a row.
import json { Json }
import ./constants { Constant, Kind, Number, ShortText }
import ./meaning { comes_out }
import ./rows { Column, Row, Value }
import ./truth { Joiner, Truth }

pub table Operator | symbol: Str {
  equal            | "="
  unequal          | "<>"
  less             | "<"
  at_most          | "<="
  greater          | ">"
  at_least         | ">="
}

pub Operator is Json

// Texts have no order here, since each database has its own.
pub fn Operator.suits(self, kind: Kind) -> Bool { kind != :text or self is :equal | :unequal }

pub type Condition =
  | fixed(Bool)                                   // TRUE or FALSE
  | compare(Column, Operator, Number?)            // price > 20, or price = NULL
  | text_test(Column, is_equal: Bool, ShortText)  // status = 'closed', or status <> 'closed'
  | null_test(Column, is_null: Bool)              // price IS NULL, or price IS NOT NULL
  | negation(Condition)                           // NOT (…)
  | not_true(Condition)                           // (…) IS NOT TRUE
  | group(Joiner, List<Condition>)

pub Condition is Json

// It's none for TRUE and FALSE, and for anything that has parts.
pub fn Condition.tested_column(self) -> Column? {
  match self {
    :compare(column, _, _) | :text_test(column, _, _) | :null_test(column, _) => column
    else => none
  }
}

// A comparison as it's written, whatever its kind of constant. NULL is none.
pub data Comparison { column: Column, operator: Operator, constant: Constant? }

pub fn Condition.comparison(self) -> Comparison? {
  match self {
    :compare(column, operator, none) => Comparison { column, operator, constant: none }
    :compare(column, operator, some(steps)) => Comparison {
      column,
      operator,
      constant: :number(steps),
    }
    :text_test(column, is_equal, text) => Comparison {
      column,
      operator: if is_equal { :equal } else { :unequal },
      constant: :text(text),
    }
    else => none
  }
}

pub fn Condition.comparing(column: Column, operator: Operator, constant: Constant?) -> Condition {
  require constant is not some(:text(_)) or operator.suits(:text)

  match constant {
    none => :compare(column, operator, none)
    some(:number(steps)) => :compare(column, operator, steps)
    some(:text(text)) => :text_test(column, operator == :equal, text)
  }
}

fn Operator.accepts(self, left: Value, constant: Int) -> Bool {
  :number(value) = left else return self is :unequal | :greater | :at_least
  match self {
    :equal => value == constant
    :unequal => value != constant
    :less => value < constant
    :at_most => value <= constant
    :greater => value > constant
    :at_least => value >= constant
  }
}

pub fn Condition.evaluate(self, row: Row) -> Truth {
  claim (result == :yes) == comes_out(self, row, true)
  claim (result == :no) == comes_out(self, row, false)

  match self {
    :fixed(is_true) => Truth.from_bool(is_true)
    :compare(column, operator, constant) => {
      (some(left), some(right)) = (row.get(column), constant) else return :unknown
      Truth.from_bool(operator.accepts(left, right))
    }
    :text_test(column, is_equal, constant) => {
      value = row.get(column) else return :unknown
      Truth.from_bool((value is :text(text) and text == constant) == is_equal)
    }
    :null_test(column, is_null) => Truth.from_bool((row.get(column) is none) == is_null)
    :negation(inner) => inner.evaluate(row).negated()
    :not_true(inner) => inner.evaluate(row).is_not_true()
    :group(joiner, parts) => joiner.combine(parts.map(part => part.evaluate(row)))
  }
}

// A row passes only when the whole condition is true, so unknown drops it just as false does.
pub fn Condition.passes(self, row: Row) -> Bool {
  claim result == comes_out(self, row, true)

  @evaluate(row) == :yes
}

// A group of these parts, or something simpler that means the same if there are fewer than two.
pub fn Condition.joining(joiner: Joiner, take parts: List<Condition>) -> Condition {
  match parts.size {
    0 => :fixed(joiner == :all_of)
    1 => parts[0]
    else => :group(joiner, parts)
  }
}
