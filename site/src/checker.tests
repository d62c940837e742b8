import ./helpers { nearby_rows, number, parse, random_condition, random_table, shop_row }
import ./rows { Value }
import ./tables { Definition, shop }

fn verdict(original: Str, rewrite: Str) -> Verdict {
  Pair { table: shop, original: parse(original), rewrite: parse(rewrite) }.check()
}

test "a test or its opposite isn't always true" {
  row = shop_row(none, 40, 5)
  expect verdict("price > 20 OR price <= 20", "TRUE")
    == :different(Trial { row, original: :unknown, rewrite: :yes })
}

test "a row with no missing value is preferred" {
  expect verdict("price < 20", "price <= 20 OR price IS NULL") is :different(trial)
    and trial.row.first == number(2000)
}

test "a negative value is shown only if no other will do" {
  expect verdict("stock <= 0", "FALSE") is :different(plain) and plain.row.third == number(0)
  expect verdict("stock < 0", "FALSE") is :different(odd) and odd.row.third == number(-1)
}

test "a gap between constants counts only if the column has values in it" {
  expect verdict("stock > 3", "stock >= 4") == :identical
  expect verdict("price > 3", "price >= 3.01") == :identical
  expect verdict("price > 3", "price >= 3.02") is :different(trial)
    and trial.row.first == number(301)
}

test "false and unknown drop the same rows, until they're negated" {
  expect verdict("stock > 5 AND stock < 3", "FALSE") is :same_rows(_)
  expect verdict("NOT (stock > 5 AND stock < 3)", "NOT FALSE") is :different(_)
}

test "a value beyond the largest constant is tried" {
  expect verdict("stock > 999999999", "FALSE") is :different(trial)
    and trial.row.third == number(1_000_000_000)
}

test "the verdict matches a search of every nearby row" (first: u32, second: u32) {
  original = random_condition(first)
  rewrite = Condition.group(:any_of, [original, random_condition(second)])
  differs = nearby_rows().any(row => original.passes(row) != rewrite.passes(row))

  expect (Pair { table: shop, original, rewrite }.check() is :different(_)) == differs
}

// The slow way to check a pair, which judges each mix of the samples by itself.
fn every_trial(pair: Pair) -> List<Trial> {
  var rows: List<Row> = [pair.table.typical_row()]
  for column in pair.table.columns() {
    samples = pair.axis(column).samples()
    rows = rows.flat_map(row => samples.map(sample => row.with_value(column, sample)))
  }

  rows.map(row => pair.trial(row))
}

test "merging rows changes neither the verdict's row nor the tally" (
  first: u32,
  second: u32,
  seed: u32,
) {
  table = random_table(seed)
  (original, rewrite) =
    (random_condition(first, table: table), random_condition(second, table: table))
  pair = Pair { table, original, rewrite }

  trials = every_trial(pair).sorted_by(trial => trial.row.oddness())
  wrong = trials.filter(trial => trial.is_counterexample())
  expect pair.tally() == Tally { rows: trials.size, counterexamples: wrong.size }

  expected: Verdict = match (wrong.first(), trials.first_where(it => it.original != it.rewrite)) {
    (some(trial), _) => :different(trial)
    (none, some(trial)) => :same_rows(trial)
    (none, none) => :identical
  }

  expect pair.check() == expected
}

// What a column may hold, from below every constant and range to above, without using the samples.
fn nearby_values(definition: Definition) -> List<Value?> {
  var values: List<Value?> = if definition.is_required { [] } else { [none] }
  if definition.kind == :text {
    for text in ["", "NULL", "other", "O'Neil') -- é", "&rewrite=(TRUE)", "z"] {
      values.push(:text(text))
    }
  } else {
    for steps in (definition.lowest else -3)..=(definition.highest else 7) {
      values.push(:number(steps))
    }
  }

  values
}

// The fewest missing values, and then negative ones, in any nearby row that passes just one filter.
fn least_oddness(pair: Pair) -> (Int, Int)? {
  var rows: List<Row> = [pair.table.typical_row()]
  for column in pair.table.columns() {
    values = nearby_values(pair.table.get(column))
    rows = rows.flat_map(row => values.map(value => row.with_value(column, value)))
  }

  wrong = rows.filter(row => pair.original.passes(row) != pair.rewrite.passes(row))
  wrong.map(row => row.oddness()).min()
}

test "under any rules, the verdict matches a search of the nearby rows that they allow" (
  first: u32,
  second: u32,
  seed: u32,
) {
  set_time_limit(120s)
  table = random_table(seed)
  original = random_condition(first, table: table)
  rewrite = Condition.group(:any_of, [original, random_condition(second, table: table)])
  pair = Pair { table, original, rewrite }

  fewest = least_oddness(pair)
  expect fewest == if pair.check() is :different(trial) { some(trial.row.oddness()) } else { none }
  expect pair.depends_on_rules()
    == (fewest is none and least_oddness(Pair { ..pair, table: table.without_rules() }) is not none)
}
