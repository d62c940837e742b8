// The table that every filter is about: products, with a price, a rating and a stock count.
//
// A number counts its column's smallest steps. So a price of 19.99 is 1999, a rating of 4.5 is 45,
// and no stock count lies between 4 and 5.

// `one` is the number 1 in those steps, and `typical` is a value to start from.
pub table Column | places: Size | one: Int | typical: Constant | kind: Str {
  price          | 2            | 100      | 2000              | "two decimals"
  rating         | 1            | 10       | 40                | "one decimal"
  stock          | 0            | 1        | 5                 | "whole number"
}

// A number in a filter has up to six digits, so that it fits its field. A row's have no limit.
pub type Constant = Int where -999_999 <= it <= 999_999

// A missing value, which SQL calls NULL, is none.
pub data Row { price: Int?, rating: Int?, stock: Int? }

pub fn Row.get(self, column: Column) -> Int? {
  match column {
    :price => @price
    :rating => @rating
    :stock => @stock
  }
}
