// Writes a condition as SQL.
import ./conditions { Comparison, Condition }
import ./tables { Table, shop }

pub fn write(condition: Condition, table: Table) -> Text {
  match condition {
    :fixed(is_true) => if is_true { "TRUE" } else { "FALSE" }
    :compare(column, operator, number) =>
      write_comparison(Comparison.of_number(column, operator, number), table)
    :text_test(column, is_equal, text) =>
      write_comparison(Comparison.of_text(column, is_equal, text), table)
    :null_test(column, true) => "{table.get(column).name} IS NULL"
    :null_test(column, false) => "{table.get(column).name} IS NOT NULL"
    :negation(inner) => "NOT ({write(inner, table)})"
    :not_true(inner) => "({write(inner, table)}) IS NOT TRUE"
    :group(joiner, parts) => parts.map(part => write_part(part, table)).join(" {joiner.label} ")
  }
}

fn write_comparison(comparison: Comparison, table: Table) -> Text {
  definition = table.get(comparison.column)
  "{definition.name} {comparison.operator.symbol} {definition.kind.write(comparison.constant)}"
}

// The same as `write`, with each part of the outermost group on a line of its own.
pub fn write_lines(condition: Condition, table: Table) -> Text {
  :group(joiner, parts) = condition else return write(condition, table)
  parts.map(part => write_part(part, table)).join("\n{joiner.label} ")
}

// A group within a group always has parentheses, so that the text has the tree's shape.
pub fn write_part(part: Condition, table: Table) -> Text {
  if part is :group(_, _) { "({write(part, table)})" } else { write(part, table) }
}

test "parentheses follow the tree" {
  either = Condition.group(:any_of, [:compare(:first, :at_most, 1950), :null_test(:third, false)])
  expect write(:group(:all_of, [either, :negation(:compare(:second, :unequal, none))]), shop)
    == "(price <= 19.5 OR stock IS NOT NULL) AND NOT (rating <> NULL)"
}
