import ./helpers { number, people }
import ./rows { Constant, Value }

// The model follows the ticket's words. It tries each test that may stand for a pair on every kind
// of value, with the constants doubled so that there's always a number between two of them.
fn spread_out(test: Condition) -> Condition {
  :compare(column, operator, some(steps)) = test else return test
  :compare(column, operator, steps * 2)
}

fn model_test(joiner: Joiner, column: Column, first: Condition, second: Condition) -> Condition? {
  kind = people.get(column).kind
  var allowed: List<Condition> = [first, second, :fixed(true), :fixed(false)]
  for comparison in [first, second].filter_map(test => test.comparison()) {
    for operator in Operator.all.filter(it => it.suits(kind)) {
      allowed.push(Condition.comparing(column, operator, comparison.constant))
    }
  }

  values: List<Value?> = if kind == :text {
    [none, :text(""), :text("a"), :text("A"), :text("z")]
  } else {
    List.filled_by(11, at => number(at - 3)) + [none]
  }

  rows = values.map(value => people.typical_row().with_value(column, value))
  pair = Condition.group(joiner, [spread_out(first), spread_out(second)])
  allowed.first_where(test => rows.all(row => spread_out(test).evaluate(row) == pair.evaluate(row)))
}

// Only the order of two constants matters, so these make every kind of pair.
fn tests_of(column: Column) -> List<Condition> {
  kind = people.get(column).kind
  constants: List<Constant?> = if kind == :text {
    [none, :text(""), :text("a"), :text("A")]
  } else {
    [none, :number(-1), :number(0), :number(3)]
  }

  var tests: List<Condition> = [:null_test(column, true), :null_test(column, false)]
  for operator in Operator.all.filter(it => it.suits(kind)) {
    for constant in constants { tests.push(Condition.comparing(column, operator, constant)) }
  }

  tests
}

test "a pair is combined just when one test can stand for it" {
  (joiner, column) = (each(Joiner.all_of, Joiner.any_of), each(Column.first, Column.second))
  for first in tests_of(column) {
    for second in tests_of(column) {
      expect single_test(joiner, column, first, second) == model_test(joiner, column, first, second)
    }
  }
}

test "a test of another column is no partner" {
  (own, other) = (Condition.null_test(:first, true), Condition.null_test(:second, false))
  expect single_test(:all_of, each(Column.first, Column.second), own, other) is none
  expect single_test(:all_of, :first, other, other) is none
}
