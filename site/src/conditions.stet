// A filter's condition, as a tree, and its value for a row.
import json { Json }
import ./constants { Constant, Kind, Number, ShortText }
import ./meaning { comes_out }
import ./rows { Column, Row, Value }
import ./truth { Joiner, Truth }

pub table Operator | symbol: Str {
  equal            | "="
  unequal          | "<>"
  less             | "<"
  at_most          | "<="
  greater          | ">"
  at_least         | ">="
}

pub Operator is Json

// Texts have no order here, since each database has its own.
pub fn Operator.suits(self, kind: Kind) -> Bool { kind != :text or self is :equal | :unequal }

// A comparison is one of two cases. This way a text can't be put in order, saved work keeps the
// form that it had before there were texts, and the search, which hashes many conditions, stays
// quick. Code that treats both cases alike asks for `is_comparison` or `comparison`.
pub type Condition =
  | fixed(Bool)                                   // TRUE or FALSE
  | compare(Column, Operator, Number?)            // price > 20, or price = NULL
  | text_test(Column, is_equal: Bool, ShortText)  // status = 'closed', or status <> 'closed'
  | null_test(Column, is_null: Bool)              // price IS NULL, or price IS NOT NULL
  | negation(Condition)                           // NOT (…)
  | not_true(Condition)                           // (…) IS NOT TRUE
  | group(Joiner, List<Condition>)

pub Condition is Json

// It's none for TRUE and FALSE, and for anything that has parts.
pub fn Condition.tested_column(self) -> Column? {
  match self {
    :compare(column, _, _) | :text_test(column, _, _) | :null_test(column, _) => column
    else => none
  }
}

pub fn Condition.is_comparison(self) -> Bool { self is :compare(_, _, _) | :text_test(_, _, _) }

// Either case of a comparison, as it's written. NULL is none. It's never saved, and
// `Condition.comparing` turns its fields back into the right case.
pub data Comparison { column: Column, operator: Operator, constant: Constant? }

pub fn Comparison.of_number(column: Column, operator: Operator, number: Number?) -> Comparison {
  steps = number else return Comparison { column, operator, constant: none }
  Comparison { column, operator, constant: :number(steps) }
}

pub fn Comparison.of_text(column: Column, is_equal: Bool, text: ShortText) -> Comparison {
  Comparison { column, operator: if is_equal { :equal } else { :unequal }, constant: :text(text) }
}

pub fn Condition.comparison(self) -> Comparison? {
  match self {
    :compare(column, operator, number) => Comparison.of_number(column, operator, number)
    :text_test(column, is_equal, text) => Comparison.of_text(column, is_equal, text)
    else => none
  }
}

pub fn Condition.comparing(column: Column, operator: Operator, constant: Constant?) -> Condition {
  require constant is not some(:text(_)) or operator.suits(:text)

  match constant {
    none => :compare(column, operator, none)
    some(:number(steps)) => :compare(column, operator, steps)
    some(:text(text)) => :text_test(column, operator == :equal, text)
  }
}

fn Operator.accepts(self, left: Value, constant: Int) -> Bool {
  // No table allows a text where a number is tested, but the safe rewrites are proved for any row.
  // So such a text counts as greater than every number, as it does in SQLite.
  :number(value) = left else return self is :unequal | :greater | :at_least
  match self {
    :equal => value == constant
    :unequal => value != constant
    :less => value < constant
    :at_most => value <= constant
    :greater => value > constant
    :at_least => value >= constant
  }
}

pub fn Condition.evaluate(self, row: Row) -> Truth {
  claim (result == :yes) == comes_out(self, row, true)
  claim (result == :no) == comes_out(self, row, false)

  match self {
    :fixed(is_true) => Truth.from_bool(is_true)
    :compare(column, operator, constant) => {
      (some(left), some(right)) = (row.get(column), constant) else return :unknown
      Truth.from_bool(operator.accepts(left, right))
    }
    :text_test(column, is_equal, constant) => {
      value = row.get(column) else return :unknown
      Truth.from_bool((value is :text(text) and text == constant) == is_equal)
    }
    :null_test(column, is_null) => Truth.from_bool((row.get(column) is none) == is_null)
    :negation(inner) => inner.evaluate(row).negated()
    :not_true(inner) => inner.evaluate(row).is_not_true()
    :group(joiner, parts) => joiner.combine(parts.map(part => part.evaluate(row)))
  }
}

// A row passes only when the whole condition is true, so unknown drops it just as false does.
pub fn Condition.passes(self, row: Row) -> Bool {
  claim result == comes_out(self, row, true)

  @evaluate(row) == :yes
}

// A group of these parts, or something simpler that means the same if there are fewer than two.
pub fn Condition.joining(joiner: Joiner, take parts: List<Condition>) -> Condition {
  match parts.size {
    0 => :fixed(joiner == :all_of)
    1 => parts[0]
    else => :group(joiner, parts)
  }
}
