// Writes a condition as SQL.
import ./conditions { Condition }

pub fn write(condition: Condition) -> Text {
  match condition {
    :fixed(is_true) => if is_true { "TRUE" } else { "FALSE" }
    :compare(column, operator, constant) =>
      "{column.name} {operator.symbol} {column.write(constant.map(it => Int(it)))}"
    :null_test(column, true) => "{column.name} IS NULL"
    :null_test(column, false) => "{column.name} IS NOT NULL"
    :negation(inner) => "NOT ({write(inner)})"
    :not_true(inner) => "({write(inner)}) IS NOT TRUE"
    :group(joiner, parts) => parts.map(write_part).join(" {joiner.label} ")
  }
}

// The same, with each part of the outermost group on a line of its own.
pub fn write_lines(condition: Condition) -> Text {
  :group(joiner, parts) = condition else return write(condition)
  parts.map(write_part).join("\n{joiner.label} ")
}

// A group within a group always has parentheses, so that the text has the tree's shape.
pub fn write_part(part: Condition) -> Text {
  if part is :group(_, _) { "({write(part)})" } else { write(part) }
}

test "parentheses follow the tree" {
  either = Condition.group(:any_of, [:compare(:price, :at_most, 1950), :null_test(:stock, false)])
  expect write(:group(:all_of, [either, :negation(:compare(:rating, :unequal, none))]))
    == "(price <= 19.5 OR stock IS NOT NULL) AND NOT (rating <> NULL)"
}
