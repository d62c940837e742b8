import ./helpers { random_table }
import ./parser { parse }
import ./sql

fn named(names: [Str]) -> List<Draft> { names.map(name => Draft { name }) }

fn reason_for(drafts: [Draft]) -> Text {
  _ = table_from(drafts) catch bad { return bad.reason }
  "accepted"
}

test "a table comes through its fields unchanged" (seed: u32) {
  table = random_table(seed)
  expect table_from(drafts_of(table)) == table
}

test "a table has one to four columns, each with a name of its own" {
  expect reason_for([]) == "A table has from 1 to 4 columns."
  expect reason_for(named(["a", "b", "c", "d"])) == "accepted"
  expect reason_for(named(["a", "b", "c", "d", "e"])) == "A table has from 1 to 4 columns."
  expect reason_for(named(["age", "b", "Age"])) == "Two columns are called age."
}

test "a name is read in lower case" {
  expect table_from(named([" In_Stock2 "])).get(:first).name == "in_stock2"
}

test "a name has up to 16 ASCII letters, digits or underscores, and starts with a letter" {
  expect reason_for(named(["a".repeat(16)])) == "accepted"
  expect reason_for(named([" "])) == "Each column needs a name."

  name: Text = each("2nd", "_a", "a b", "a-b", "é", "aé", "a".repeat(17))
  expect reason_for(named([name]))
    == "“{name}” can't be a name. Start with a letter, and use up to 16 of a to z, 0 to 9 and _."
}

test "a word that Type SQL knows isn't a name, though a longer one that starts with it is" {
  word = each("AND", "OR", "NOT", "IS", "NULL", "TRUE", "FALSE", "IN", "BETWEEN", "WHERE")
  expect reason_for(named([word])).ends_with("since it's a word of SQL.")

  name = word.lower_ascii() + each("s", "_a", "2")
  table = table_from(named([name]))
  filter = "{name} IS NULL OR NOT ({name} = 4)"
  expect sql.write(parse(filter, table), table) == filter
}

fn range_of(kind: Kind, lowest: Str, highest: Str) -> (Number?, Number?) {
  column = table_from([Draft { name: "a", kind, lowest, highest }]).get(:first)
  (column.lowest, column.highest)
}

test "a range's ends are numbers that the column can hold, in order" {
  expect range_of(:whole, "4", "4") == (4, 4)
  expect range_of(:two_decimals, " ", " -9999999.99") == (none, -999_999_999)
  expect range_of(:text, "5", "x") == (none, none)

  expect range_of(:whole, "5", "4") fails BadTable {
    reason: "The lowest value of a is above its highest.",
  }

  end = each("0.5", "1000000000", "NULL", "'1'")
  expect range_of(:whole, end, "") fails BadTable { .. }
  expect reason_for([Draft { name: "a", highest: end }])
    == "The highest value of a has to be blank, or a number from -999999999 to 999999999 in steps of 1."
}

test "nothing in the fields makes them panic" (drafts: List<Draft>) { _ = reason_for(drafts) }
