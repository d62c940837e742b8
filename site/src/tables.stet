// The table that a pair of filters is about: its columns' names, kinds and rules.
import json { Json }
import ./constants { Constant, Kind, Number }
import ./rows { Column, Row }

pub const max_columns = 4
pub const longest_name = 16
pub const name_letters = ascii_set_where(c => c is 'a'..='z' | '0'..='9' | '_')

// The words that Type SQL knows.
pub const keywords: List<Text> = [
  "and", "between", "false", "in", "is", "not", "null", "or", "true", "where",
]

pub type Name = Text where is_well_spelled(it) and not keywords.has(it)

fn is_well_spelled(name: Str) -> Bool {
  1 <= name.size <= longest_name
    and name[0] is 'a'..='z'
    and name.bytes.all(c => name_letters.has(c))
}

// `is_required` is SQL's NOT NULL. Both ends of a range are included, and it doesn't forbid NULL.
pub data Definition {
  name: Name,
  kind: Kind,
  is_required: Bool = false,
  lowest: Number? = none,
  highest: Number? = none,
} where is_range(lowest, highest) and (kind != :text or (lowest is none and highest is none))

// Whether these can be a range's ends. One that's none is left open.
pub fn is_range(lowest: Number?, highest: Number?) -> Bool {
  (some(low), some(high)) = (lowest, highest) else return true
  low <= high
}

pub fn Definition.nearest_in_range(self, number: Int) -> Int {
  if @lowest is some(low) and number < low { return low }
  if @highest is some(high) and number > high { return high }
  number
}

// A value to start from.
pub fn Definition.typical(self) -> Constant {
  if @kind == :text { :text("abc") } else { :number(@nearest_in_range(@kind.typical)) }
}

// Such as "whole number, NOT NULL, 0 to 120".
pub fn Definition.in_words(self) -> Text {
  range: Text = match (@lowest, @highest) {
    (some(low), some(high)) => ", {@kind.write_number(low)} to {@kind.write_number(high)}"
    (some(low), none) => ", at least {@kind.write_number(low)}"
    (none, some(high)) => ", at most {@kind.write_number(high)}"
    (none, none) => ""
  }

  "{@kind.label}{if @is_required { ", NOT NULL" } else { "" }}{range}"
}

pub data Table { definitions: List<Definition> }
  where 1 <= definitions.size <= max_columns
    and definitions.all(one => definitions.count(other => other.name == one.name) == 1)

pub Table is Json

// The exercises are about products, with a price, a rating and a stock count.
pub const shop = Table {
  definitions: [
    Definition { name: "price", kind: :two_decimals },
    Definition { name: "rating", kind: :one_decimal },
    Definition { name: "stock", kind: :whole },
  ],
}

// A row always has four places. Those that its table doesn't use are never tested or shown.
const unused = Definition { name: "unused", kind: :whole }

pub fn Table.columns(self) -> List<Column> { Column.all[..@definitions.size] }

pub fn Table.get(self, column: Column) -> read Definition {
  // Both the code and meaning.stet find a column's rules through this.
  claim if @definitions.get(Int(column)) is some(own) { result == own }

  if Int(column) < @definitions.size { @definitions[Int(column)] } else { unused }
}

pub fn Table.find(self, name: Str) -> Column? {
  @columns().first_where(column => @get(column).name == name)
}

// Such as "price, rating or stock".
pub fn Table.names_in_words(self) -> Text {
  names = @definitions.map(definition => definition.name)
  last = names.size - 1
  if last == 0 { names[0] } else { "{names[..last].join(", ")} or {names[last]}" }
}

pub fn Table.without_rules(self) -> Table {
  claim every column: Column {
    result.get(column) == Definition { name: @get(column).name, kind: @get(column).kind }
  }

  Table { definitions: @definitions.map(it => Definition { name: it.name, kind: it.kind }) }
}

pub fn Table.typical_row(self) -> Row {
  Row {
    first: @get(:first).typical(),
    second: @get(:second).typical(),
    third: @get(:third).typical(),
    fourth: @get(:fourth).typical(),
  }
}
