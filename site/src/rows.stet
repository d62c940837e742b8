// The table that every filter is about: products, with a price, a rating and a stock count.
//
// A number counts its column's smallest steps. So a price of 19.99 is 1999, a rating of 4.5 is 45,
// and no stock count lies between 4 and 5.
import json { Json }

// `one` is the number 1 in those steps, and `typical` is a value to start from.
pub table Column | places: Size | one: Int | typical: Constant | kind: Str {
  price          | 2            | 100      | 2000              | "two decimals"
  rating         | 1            | 10       | 40                | "one decimal"
  stock          | 0            | 1        | 5                 | "whole number"
}

pub Column is Json

// A number in a filter has up to nine digits, so that it fits its field. A row's have no limit.
const largest_constant = 999_999_999

pub type Constant = Int where -largest_constant <= it <= largest_constant

// A missing value, which SQL calls NULL, is none.
pub data Row { price: Int?, rating: Int?, stock: Int? }

pub const typical_row = Row {
  price: Column.price.typical,
  rating: Column.rating.typical,
  stock: Column.stock.typical,
}

pub fn Row.get(self, column: Column) -> Int? {
  // Both the code and meaning.stet read a row through this, so they'd share a slip in it.
  claim result == [@price, @rating, @stock][Int(column)]

  match column {
    :price => @price
    :rating => @rating
    :stock => @stock
  }
}

pub fn Row.with_value(self, column: Column, value: Int?) -> Row {
  claim every other: Column {
    result.get(other) == if other == column { value } else { @get(other) }
  }

  match column {
    :price => Row { ..self, price: value }
    :rating => Row { ..self, rating: value }
    :stock => Row { ..self, stock: value }
  }
}

pub fn Row.missing_count(self) -> Size {
  // The verdict goes by this when it says whether NULL is to blame.
  claim (result == 0) == every column: Column { @get(column) is not none }

  Int(@price is none) + Int(@rating is none) + Int(@stock is none)
}

pub fn Row.negative_count(self) -> Int {
  Column.all.count(column => @get(column) is some(value) and value < 0)
}

// Writes a value as SQL would, without zeros at the end of its decimals.
pub fn Column.write(self, value: Int?) -> Text {
  steps = value else return "NULL"
  sign = if steps < 0 { "-" } else { "" }
  var decimals = (steps % @one).abs().zero_pad(@places)
  while decimals.ends_with("0") { decimals.truncate(decimals.size - 1) }

  whole = "{sign}{(steps / @one).abs()}"
  if decimals.is_empty() { whole } else { "{whole}.{decimals}" }
}

// Reads a number such as "-19.5". It's none if the column can't hold that number exactly.
pub fn Column.parse(self, text: Str) -> Constant? {
  (whole, after_point) = (text.strip_prefix("-") else text).cut('.')
  var decimals: Text = after_point else ""
  if whole.is_empty() and decimals.is_empty() { return none }

  while decimals.ends_with("0") { decimals.truncate(decimals.size - 1) }
  if decimals.size > @places { return none }

  steps = try "0{whole}{decimals.pad_end(@places, fill: '0')}".parse_digits(10)
  Constant.of(if text.starts_with("-") { -steps } else { steps })
}

// What to tell someone whose number `parse` refused.
pub fn Column.advice(self) -> Text {
  largest = @write(largest_constant)
  "Compare {@name} with NULL, or a number from -{largest} to {largest} in steps of {@write(1)}."
}
