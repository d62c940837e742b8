import ./helpers { parse, written }

fn bench_for(text: Str) -> Bench { Bench(parse(text), parse(text)) }

test "the rewrite follows the original only until it's touched" {
  var bench = bench_for("price > 1")
  bench.set(:original, parse("NOT price > 2"))
  bench.apply_law(:push_not, [])
  bench.set(:original, parse("price > 3"))
  expect bench.pair()
    == Pair { table: shop, original: parse("price > 3"), rewrite: parse("price <= 2") }
}

test "a rewrite that's been edited back to the original doesn't follow it again" {
  var bench = bench_for("price > 1")
  bench.set(:rewrite, parse("price > 2"))
  bench.set(:rewrite, parse("price > 1"))
  bench.set(:original, parse("price > 3"))
  expect bench.filter(:rewrite) == parse("price > 1")
}

test "each law is a step, and so is each run of free edits" {
  var bench = bench_for("NOT price > 1")
  bench.set(:rewrite, parse("NOT price > 1"))
  bench.apply_law(:push_not, [])
  bench.set(:rewrite, parse("price < 1.01"))
  bench.set(:rewrite, parse("NOT price >= 1.01"))
  expect bench.steps().map(step => step.cause)
    == [:start, :titled("Push NOT into the test"), :by_hand]
}

fn listed(bench: Bench) -> List<Text> { bench.steps().map(step => written(step.filter)) }

test "typed SQL overwrites no run, and no run overwrites it" {
  var bench = bench_for("stock > 0")
  for number in 1..=6 {
    bench.set(:rewrite, parse("stock = {number}"), is_typed: number == 4)
  }

  expect listed(bench) == ["stock > 0", "stock = 1", "stock = 3", "stock = 4", "stock = 6"]
}

test "an edit is judged against the original as it is when the edit is made" {
  var bench = bench_for("stock = 0")
  bench.set(:rewrite, parse("stock = 1"))

  // That mistake is right now, but it's still a step of its own.
  bench.set(:original, parse("stock = 1"))
  bench.set(:rewrite, parse("stock IN (1, 1)"))

  // This edit is from wrong to wrong, so it joins the run.
  bench.set(:original, parse("stock = 3"))
  bench.set(:rewrite, parse("stock = 2"))
  expect listed(bench) == ["stock = 0", "stock = 1", "stock = 2"]

  bench.set(:original, parse("stock = 2"))
  bench.set(:rewrite, parse("stock = 3"))
  expect listed(bench) == ["stock = 0", "stock = 1", "stock = 2", "stock = 3"]
}

test "a filter may have 16 tests and 8 levels, and no more" {
  var bench = bench_for("TRUE")
  bench.set(:rewrite, parse("NOT ".repeat(7) + "TRUE"))
  expect bench.set(:rewrite, parse("NOT ".repeat(8) + "TRUE")) fails TooLarge {}

  sixteen = "price > 1 AND stock IN (1, 2, 3, 4, 5, 6, 7, 8, 9, 10, 11, 12, 13, 14, 15)"
  bench.set(:rewrite, parse(sixteen))
  expect bench.set(:original, parse("{sixteen} AND TRUE")) fails TooLarge {}
  expect bench.apply_law(:distribute(1), []) fails TooLarge {}
}

// The first three pass the same rows, though the third is false where the others are unknown.
table Sample | text: Str {
  over       | "stock > 0"
  from_one   | "stock >= 1"
  known      | "stock > 0 AND stock IS NOT NULL"
  from_zero  | "stock >= 0"
  negated    | "NOT stock < 0"
}

fn Sample.is_like(self, other: Sample) -> Bool { (Int(self) < 3) == (Int(other) < 3) }

test "every turn from right to wrong stays listed" (original: Sample, edits: List<Sample>) {
  var bench = bench_for(original.text), before = original
  var turns = List<(Condition, Condition)>()
  for after in edits {
    bench.set(:rewrite, parse(after.text))
    if before.is_like(original) and not after.is_like(original) {
      turns.push((parse(before.text), parse(after.text)))
    }

    before = after
  }

  steps = bench.steps()
  neighbors = List.filled_by(steps.size - 1, at => (steps[at].filter, steps[at + 1].filter))
  expect turns.all(turn => neighbors.has(turn))
}
