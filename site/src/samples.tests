import ./helpers { people, price, rating, stock }
import ./parser
import ./tables { Table, shop }

fn tried(text: Str, column: Column, table: Table = shop) -> List<Text> {
  definition = table.get(column)
  axis = Axis { column, definition, constants: constants_of(parser.parse(text, table), column) }
  axis.samples().map(value => definition.kind.write(value))
}

test "the samples are missing, and on, between and beyond the constants" {
  expect tried("price < 50 AND NOT (price = 10 OR price > 50)", price)
    == ["NULL", "9", "10", "30", "50", "51"]
}

test "there's a sample between two constants only if the column can hold one" {
  expect tried("rating IN (3, 4)", rating) == ["NULL", "2", "3", "3.5", "4", "5"]
  expect tried("stock IN (3, 4)", stock) == ["NULL", "2", "3", "4", "5"]
  expect tried("stock IN (-3, -1)", stock) == ["NULL", "-4", "-3", "-2", "-1", "0"]
}

test "a column with no constants is tried with a value, and without one if it's tested" {
  expect tried(each("price IS NULL", "price = NULL"), price) == ["NULL", "20"]
  expect tried("price IS NULL", stock) == ["5"]
}

test "a text column is tried with each text that's named, and one that isn't" {
  expect tried("name IN ('b', '', 'NULL', 'b')", :first, table: people)
    == ["NULL", "''", "'NULL'", "'b'", "'other'"]
  expect tried("name IN ('other', 'other 2')", :first, table: people)
    == ["NULL", "'other'", "'other 2'", "'other 3'"]
}

fn tried_from(lowest: Number?, highest: Number?, text: Str) -> Text {
  age = Definition { name: "age", kind: :whole, is_required: true, lowest, highest }
  tried(text, :first, table: Table { definitions: [age] }).join(" ")
}

test tried_from {
  0, none, "age <> 0"              => "0 1"
  none, 0, "age <> 0"              => "-1 0"
  18, 21, "age IN (18, 19, 21)"    => "18 19 20 21"
  18, 21, "age > 10 AND age < 100" => "21"
  18, 21, "age IN (0, 20, 100)"    => "18 20 21"
  18, 21, "age > 100"              => "21"
  18, 21, "age IS NULL"            => "18"
  18, 21, "TRUE"                   => "18"
  4, 4, "age = 4"                  => "4"
  -3, 0, "age IN (-10, 2)"         => "0"
  -3, -1, "age IN (-10, 2)"        => "-3"
  none, none, "age IN (-10, 0)"    => "-11 -10 -5 0 1"
  none, none, "age IN (-2, 10)"    => "-3 -2 4 10 11"
}
