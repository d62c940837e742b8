import ./parser { parse }

fn bench_for(text: Str) -> Bench { Bench(parse(text), parse(text)) }

test "the rewrite follows the original only until it's touched" {
  var bench = bench_for("price > 1")
  bench.set(:original, parse("NOT price > 2"))
  bench.apply_law(:push_not, [])
  bench.set(:original, parse("price > 3"))
  expect bench.pair() == Pair { original: parse("price > 3"), rewrite: parse("price <= 2") }
}

test "a rewrite that's been edited back to the original doesn't follow it again" {
  var bench = bench_for("price > 1")
  bench.set(:rewrite, parse("price > 2"))
  bench.set(:rewrite, parse("price > 1"))
  bench.set(:original, parse("price > 3"))
  expect bench.filter(:rewrite) == parse("price > 1")
}

test "each law is a step, and so is each run of free edits" {
  var bench = bench_for("NOT price > 1")
  bench.set(:rewrite, parse("NOT price > 1"))
  bench.apply_law(:push_not, [])
  bench.set(:rewrite, parse("price < 1"))
  bench.set(:rewrite, parse("price < 2"))
  expect bench.steps().map(step => step.cause) == [:start, :law("Push NOT into the test"), :by_hand]
}

test "a filter may have 16 tests and 8 levels, and no more" {
  var bench = bench_for("TRUE")
  bench.set(:rewrite, parse("NOT ".repeat(7) + "TRUE"))
  expect bench.set(:rewrite, parse("NOT ".repeat(8) + "TRUE")) fails TooLarge {}

  sixteen = "price > 1 AND stock IN (1, 2, 3, 4, 5, 6, 7, 8, 9, 10, 11, 12, 13, 14, 15)"
  bench.set(:rewrite, parse(sixteen))
  expect bench.set(:original, parse("{sixteen} AND TRUE")) fails TooLarge {}
  expect bench.apply_law(:distribute(1), []) fails TooLarge {}
}
