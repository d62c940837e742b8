// Rows, and the values in them.
//
// A number counts its column's smallest steps. So a price of 19.99 is 1999, a rating of 4.5 is 45,
// and no stock count lies between 4 and 5.
import json { Json }
import ./meaning { missing_in, negatives_in }

// A column is known by its place in the table. Saved work calls the places by the shop's names.
pub type Column = first | second | third | fourth

pub Column is Json {
  first as "price"
  second as "rating"
  third as "stock"
}

pub type Value = number(Int) | text(Text)

// A missing value, which SQL calls NULL, is none.
pub data Row { first: Value?, second: Value?, third: Value?, fourth: Value? }

pub fn Row.get(self, column: Column) -> Value? {
  // Both the code and meaning.stet read a row through this, so they'd share a slip in it.
  claim result == [@first, @second, @third, @fourth][Int(column)]

  match column {
    :first => @first
    :second => @second
    :third => @third
    :fourth => @fourth
  }
}

pub fn Row.with_value(self, column: Column, value: Value?) -> Row {
  claim every other: Column {
    result.get(other) == if other == column { value } else { @get(other) }
  }

  match column {
    :first => Row { ..self, first: value }
    :second => Row { ..self, second: value }
    :third => Row { ..self, third: value }
    :fourth => Row { ..self, fourth: value }
  }
}

pub fn Row.missing_count(self) -> Size {
  // The verdict goes by this when it says whether NULL is to blame.
  claim (result == 0) == every column: Column { @get(column) is not none }

  Int(@first is none) + Int(@second is none) + Int(@third is none) + Int(@fourth is none)
}

// Missing values count most, since NULL shouldn't get the blame for a rewrite that's wrong without
// it. Then come negative ones, which a student might dismiss as impossible.
pub fn Row.oddness(self) -> (Int, Int) {
  claim result == (missing_in(self), negatives_in(self))

  (@missing_count(), Column.all.count(column => @get(column) is some(:number(steps)) and steps < 0))
}
