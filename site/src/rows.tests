test "a value is written in its column's decimals" {
  expect [1999, 1950, 2000, 5, -5, 0].map(n => Column.price.write(n))
    == ["19.99", "19.5", "20", "0.05", "-0.05", "0"]
  expect Column.rating.write(-45) == "-4.5"
  expect Column.stock.write(100) == "100"
  expect Column.stock.write(none) == "NULL"
}

test "what's written reads back" (column: Column, constant: Constant) {
  expect column.parse(column.write(constant)) == constant
}

test "a number may have spare zeros, or nothing before its point" {
  expect Column.stock.parse("05.00") == 5
  expect Column.price.parse(".5") == 50
}

test "a number that doesn't fit its column is refused, and never rounded" {
  expect Column.stock.parse("2.5") is none
  expect Column.price.parse(each("1.005", "10000", "99999999999999999999999")) is none
  expect Column.price.parse(each("", "-", ".", "1.2.3", "--1", "1e3", "ten", "1.é")) is none
}
