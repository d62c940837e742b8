test "a value is written in its column's decimals" {
  expect [1999, 1950, 2000, 5, -5, 0].map(n => Column.price.write(n))
    == ["19.99", "19.5", "20", "0.05", "-0.05", "0"]
  expect Column.rating.write(-45) == "-4.5"
  expect Column.stock.write(100) == "100"
  expect Column.stock.write(none) == "NULL"
}

test "what's written reads back" (column: Column, constant: Constant) {
  expect column.parse(column.write(constant)) == constant
}

test "a number may have spare zeros, or nothing before its point" {
  expect Column.stock.parse("05.00") == 5
  expect Column.price.parse(".5") == 50
}

test "a number that doesn't fit its column is refused, and never rounded" {
  expect Column.stock.parse("2.5") is none
  expect Column.price.parse(each("1.005", "10000000", "99999999999999999999999")) is none
  expect Column.price.parse(each("", "-", ".", "1.2.3", "--1", "1e3", "ten", "1.é")) is none
}

test "one more decimal than the column has is refused, unless it's a zero" (
  column: Column,
  constant: Constant,
) {
  (whole, decimals) = column.write(constant).cut('.')
  padded = "{whole}.{(decimals else "").pad_end(column.places, fill: '0')}"
  expect column.parse("{padded}0") == constant
  for digit in 1..=9 { expect column.parse("{padded}{digit}") is none }
}

test "a constant has up to nine digits, counting its column's decimals" {
  (column, largest, too_large) = each(
    (Column.price, "9999999.99", "10000000"),
    (Column.rating, "99999999.9", "100000000"),
    (Column.stock, "999999999", "1000000000"),
  )

  expect column.parse(largest) == 999_999_999 and column.parse("-{largest}") == -999_999_999
  expect column.parse(too_large) is none and column.parse("-{too_large}") is none
}
