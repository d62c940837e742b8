// Rows, and the values in them.
//
// A number counts its column's smallest steps. So a price of 19.99 is 1999, a rating of 4.5 is 45,
// and no stock count lies between 4 and 5.
import json { Json }

// A column is known by its place in the table. Saved work calls the places by the shop's names.
pub type Column = first | second | third | fourth

pub Column is Json {
  first as "price"
  second as "rating"
  third as "stock"
}

// `one` is the number 1 in those steps, and `typical` is a value to start from.
pub table Kind | places: Size | one: Int | typical: Constant | label: Str {
  whole        | 0            | 1        | 5                 | "whole number"
  one_decimal  | 1            | 10       | 40                | "one decimal"
  two_decimals | 2            | 100      | 2000              | "two decimals"
}

// A number in a filter has up to nine digits, so that it fits its field. A row's have no limit.
const largest_constant = 999_999_999

pub type Constant = Int where -largest_constant <= it <= largest_constant

// A missing value, which SQL calls NULL, is none.
pub data Row { first: Int?, second: Int?, third: Int?, fourth: Int? }

pub fn Row.get(self, column: Column) -> Int? {
  // Both the code and meaning.stet read a row through this, so they'd share a slip in it.
  claim result == [@first, @second, @third, @fourth][Int(column)]

  match column {
    :first => @first
    :second => @second
    :third => @third
    :fourth => @fourth
  }
}

pub fn Row.with_value(self, column: Column, value: Int?) -> Row {
  claim every other: Column {
    result.get(other) == if other == column { value } else { @get(other) }
  }

  match column {
    :first => Row { ..self, first: value }
    :second => Row { ..self, second: value }
    :third => Row { ..self, third: value }
    :fourth => Row { ..self, fourth: value }
  }
}

pub fn Row.missing_count(self) -> Size {
  // The verdict goes by this when it says whether NULL is to blame.
  claim (result == 0) == every column: Column { @get(column) is not none }

  Int(@first is none) + Int(@second is none) + Int(@third is none) + Int(@fourth is none)
}

// Missing values count most, since NULL shouldn't get the blame for a rewrite that's wrong without
// it. Then come negative ones, which a student might dismiss as impossible.
pub fn Row.oddness(self) -> (Int, Int) {
  (@missing_count(), Column.all.count(column => @get(column) is some(value) and value < 0))
}

// Writes a value as SQL would, without zeros at the end of its decimals.
pub fn Kind.write(self, value: Int?) -> Text {
  steps = value else return "NULL"
  sign = if steps < 0 { "-" } else { "" }
  var decimals = (steps % @one).abs().zero_pad(@places)
  while decimals.ends_with("0") { decimals.truncate(decimals.size - 1) }

  whole = "{sign}{(steps / @one).abs()}"
  if decimals.is_empty() { whole } else { "{whole}.{decimals}" }
}

// Reads a number such as "-19.5". It's none if the column can't hold that number exactly.
pub fn Kind.parse(self, text: Str) -> Constant? {
  (whole, after_point) = (text.strip_prefix("-") else text).cut('.')
  var decimals: Text = after_point else ""
  if whole.is_empty() and decimals.is_empty() { return none }

  while decimals.ends_with("0") { decimals.truncate(decimals.size - 1) }
  if decimals.size > @places { return none }

  steps = try "0{whole}{decimals.pad_end(@places, fill: '0')}".parse_digits(10)
  Constant.of(if text.starts_with("-") { -steps } else { steps })
}

// What to tell someone whose number `parse` refused.
pub fn Kind.advice(self, column_name: Str) -> Text {
  largest = @write(largest_constant)
  "Compare {column_name} with NULL, or a number from -{largest} to {largest} in steps of {@write(1)}."
}
