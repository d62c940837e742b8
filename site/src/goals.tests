import ./helpers { parse }

test "a negation is found at any depth, and IS NOT NULL isn't one" {
  expect Goal.no_negations.is_met_by(parse("price <> 1 AND stock IS NOT NULL"))

  negation = each("NOT price > 1", "price > 1 IS NOT TRUE")
  expect not Goal.no_negations.is_met_by(parse("stock = 1 AND (stock = 2 OR {negation})"))
}

test "TRUE and IS NULL count as tests, and = NULL has a constant" {
  filter = parse("TRUE AND NOT (price IS NULL OR price = NULL OR stock > 1)")
  expect Goal.most_tests(4).is_met_by(filter) and not Goal.most_tests(3).is_met_by(filter)
  expect Goal.most_constants(2).is_met_by(filter) and not Goal.most_constants(1).is_met_by(filter)
}

test "a goal's words give its limit" {
  expect Goal.most_tests(1).label() == "At most 1 test"
  expect Goal.most_constants(2).label() == "At most 2 constants"
  expect Goal.most_constants(0).label() == "No comparison with a constant"
}
