import ./helpers { price, rating, shop_row, stock }

const dear = Condition.compare(price, :greater, 2000)
const no_price = shop_row(none, 45, 0)

test "comparing with a missing value is unknown, on either side" (operator: Operator) {
  expect Condition.compare(price, operator, 2000).evaluate(no_price) == :unknown
  expect Condition.compare(rating, operator, none).evaluate(no_price) == :unknown
  expect Condition.compare(price, operator, none).evaluate(no_price) == :unknown
}

test "a row with no price passes neither a test of the price nor its negation" {
  expect not dear.passes(no_price)
  expect not Condition.negation(dear).passes(no_price)
}

test "IS NULL and IS NOT TRUE have an answer for a missing value" {
  expect Condition.null_test(price, true).evaluate(no_price) == :yes
  expect Condition.null_test(price, false).evaluate(no_price) == :no
  expect Condition.null_test(stock, true).evaluate(no_price) == :no
  expect Condition.not_true(dear).evaluate(no_price) == :yes
}
