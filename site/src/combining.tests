import random
import ./constants { Constant }
import ./helpers { number, parse, people, written }
import ./rows { Value }

// The model follows the rule in README.md. It tries each test that may stand for a pair on every
// kind of value, with the constants doubled so that there's always a number between two of them.
fn spread_out(test: Condition) -> Condition {
  :compare(column, operator, some(steps)) = test else return test
  :compare(column, operator, steps * 2)
}

fn model_test(joiner: Joiner, column: Column, first: Condition, second: Condition) -> Condition? {
  kind = people.get(column).kind
  var allowed: List<Condition> = [first, second, :fixed(true), :fixed(false)]
  for comparison in [first, second].filter_map(test => test.comparison()) {
    for operator in Operator.all.filter(it => it.suits(kind)) {
      allowed.push(Condition.comparing(column, operator, comparison.constant))
    }
  }

  values: List<Value?> = if kind == :text {
    [none, :text(""), :text("a"), :text("A"), :text("z")]
  } else {
    List.filled_by(11, at => number(at - 3)) + [none]
  }

  rows = values.map(value => people.typical_row().with_value(column, value))
  pair = Condition.group(joiner, [spread_out(first), spread_out(second)])
  allowed.first_where(test => rows.all(row => spread_out(test).evaluate(row) == pair.evaluate(row)))
}

// Only the order of two constants matters, so these make every kind of pair.
fn tests_of(column: Column) -> List<Condition> {
  kind = people.get(column).kind
  constants: List<Constant?> = if kind == :text {
    [none, :text(""), :text("a"), :text("A")]
  } else {
    [none, :number(-1), :number(0), :number(3)]
  }

  var tests: List<Condition> = [:null_test(column, true), :null_test(column, false)]
  for operator in Operator.all.filter(it => it.suits(kind)) {
    for constant in constants { tests.push(Condition.comparing(column, operator, constant)) }
  }

  tests
}

test "a pair is combined just when one test can stand for it" {
  (joiner, column) = (each(Joiner.all_of, Joiner.any_of), each(Column.first, Column.second))
  for first in tests_of(column) {
    for second in tests_of(column) {
      expect single_test(joiner, column, first, second) == model_test(joiner, column, first, second)
    }
  }
}

test "a test of another column is no partner" {
  (own, other) = (Condition.null_test(:first, true), Condition.null_test(:second, false))
  expect single_test(:all_of, each(Column.first, Column.second), own, other) is none
  expect single_test(:all_of, :first, other, other) is none
}

fn model_parts(joiner: Joiner, column: Column, parts: [Condition]) -> List<Condition> {
  places = List.filled_by(parts.size, at => at).filter(at => parts[at].tested_column() == column)
  for first in places {
    for second in places.filter(at => at != first) {
      test = model_test(joiner, column, parts[first], parts[second]) else continue
      rest = parts[..first] + [test] + parts[first + 1..second] + parts[second + 1..]
      return model_parts(joiner, column, rest)
    }
  }

  parts
}

test "a group of any size is combined as the model says" (seed: u32, joiner: Joiner) {
  nested = Condition.group(joiner, tests_of(:second)[..2])
  others = [nested, :negation(tests_of(:second)[0]), :fixed(true), :fixed(false)]
  pool = tests_of(:first) + tests_of(:second) + others

  var rng = random.new(seed)
  parts = List.filled_by(2 + rng.below(15), _ => pool[rng.below(pool.size)])
  for column in Column.all {
    expected = model_parts(joiner, column, parts)
    expect combine(:group(joiner, parts), column)
      == if expected == parts { none } else { some(Condition.joining(joiner, expected)) }
  }
}

fn with_stock_combined(text: Str) -> Text? { combine(parse(text), :third).map(written) }

test with_stock_combined {
  "stock >= 5 AND stock <= 5"                           => "stock = 5"
  "stock < 5 OR stock > 5"                              => "stock <> 5"
  "stock = 5 OR stock > 5"                              => "stock >= 5"
  "stock >= 5 AND stock <> 5"                           => "stock > 5"
  "stock = 7 AND stock > 5"                             => "stock = 7"
  "stock = 2 OR stock <> 5"                             => "stock <> 5"
  "stock > 3 AND stock >= 4"                            => "stock >= 4"
  "stock > 3 OR stock >= 4"                             => "stock > 3"
  "stock = NULL OR stock > NULL"                        => "stock = NULL"
  "stock IS NULL AND stock > 1 AND stock IS NOT NULL"   => "FALSE AND stock > 1"
  "stock <> 5 AND stock >= 5 AND stock <= 5"            => "stock > 5 AND stock <= 5"
  "stock <> 5 AND stock <= 5 AND stock >= 5"            => "stock < 5 AND stock >= 5"
  "stock >= 5 AND stock <= 5 AND stock <> 5"            => "stock = 5 AND stock <> 5"
  "stock > 1 AND price > 1 AND stock > 2 AND stock > 3" => "stock > 3 AND price > 1"
  "stock > 1 AND NOT stock > 2"                         => none
  "stock > 1 AND (stock > 2 AND price > 1)"             => none
  "NOT (stock > 1 AND stock > 2)"                       => none
}

test "a pair stays if the test that passes the same rows would differ under a NOT" {
  text = each(
    "stock > 20 AND stock < 10",
    "stock = 1 AND stock = 2",
    "stock <= 20 OR stock > 20",
    "stock <> 1 OR stock <> 2",
    "stock > 10 AND stock IS NOT NULL",
    "stock > 10 OR stock IS NOT NULL",
    "stock > 10 AND stock IS NULL",
    "stock = 0 OR stock = NULL",
    "stock <> 0 AND stock <> NULL",
  )

  expect with_stock_combined(text) is none
}
