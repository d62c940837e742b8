import ./constants { Number }
import ./helpers { people, random_condition, written }
import ./sql
import ./tables { shop }

fn parsed(text: Str) -> Condition { parse(text, shop) }

fn reworded(text: Str) -> Text { written(parsed(text)) }

test "what's written reads back as the same tree" (seed: u32) {
  condition = random_condition(seed)
  expect parsed(written(condition)) == condition
}

test "the text that Type SQL opens on reads back as the same tree" (seed: u32) {
  condition = random_condition(seed)
  expect parsed(sql.write_lines(condition, shop)) == condition
  expect sql.write_lines(condition, shop).replace("\n", " ") == written(condition)
}

test "any comparison reads back" (operator: Operator, constant: Number?) {
  comparison = Condition.compare(shop.columns()[each(0..3)], operator, constant)
  expect parsed(written(comparison)) == comparison
}

test "IS binds most tightly, then NOT, AND and OR" {
  expect reworded("not price>1 and stock=2 or rating<=3")
    == "(NOT (price > 1) AND stock = 2) OR rating <= 3"
  expect reworded("not price > 1 is not true") == "NOT ((price > 1) IS NOT TRUE)"
}

test "a pasted clause may have WHERE, comments and a semicolon" {
  expect reworded("WHERE Price != -0.50 -- why\n;") == "price <> -0.5"
}

test "a comment may come straight after a number" {
  expect reworded("stock > -1--why\nAND stock <--and\n3") == "stock > -1 AND stock < 3"
}

test "IN and BETWEEN are spelled out" {
  expect reworded("stock NOT IN (0, NULL)") == "NOT (stock = 0 OR stock = NULL)"
  expect reworded("stock IN (7)") == "stock = 7"
  expect reworded("price BETWEEN 1 AND 2 AND TRUE") == "(price >= 1 AND price <= 2) AND TRUE"
}

test "a mistake says where it is" {
  expect parsed("") fails Mistake { offset: 0, .. }
  expect parsed("price > 1 AND prices > 2") fails Mistake { offset: 14, .. }
  expect parsed(each("price2 > 1", "price_usd > 1")) fails Mistake { offset: 0, .. }
  expect parsed("(price > 1") fails Mistake { offset: 10, .. }
  expect parsed("price > 1 stock > 2") fails Mistake { offset: 10, .. }
  expect parsed("stock > 2.5") fails Mistake { offset: 8, .. }
  expect parsed("stock IS 2") fails Mistake { offset: 9, .. }
  expect parsed("(".repeat(5000)) fails Mistake { message: "That's nested too deeply.", .. }
}

test "SQL that's unfinished, or that the lab doesn't know, is never read as something else" {
  ending = each("IS TRUE", "IS FALSE", "IS NOT FALSE", "IS NULL", "IS NOT", "IS", "AND", "; TRUE")
  expect parsed("(stock > 1) {ending}") fails Mistake { .. }
}

test "NULL is a whole word, and a number may run into the word after it" {
  expect reworded("stock=NuLl--why\nOR stock>5and(TRUE)") == "stock = NULL OR (stock > 5 AND TRUE)"
  expect parsed("stock > " + each("nulls", "null_", "null5", "-null")) fails Mistake {
    offset: 8,
    ..,
  }

  expect parsed("stock > null.5") fails Mistake { offset: 12, .. }
}

test "a malformed test is refused" {
  tests: List<Text> = [
    "> 2-1", "> 1e3", "> - 1", "> price", "IS", "IS NOT", "NOT = 1", "BETWEEN 1 2",
    "BETWEEN 1 OR 2", "IN 1)", "IN ()", "IN (1 2)", "IN (1,)", "IN (1",
  ]

  for rest in tests { expect parsed("stock {rest}") fails Mistake { .. } }
}

test "no text makes the parser panic" (text: Text) {
  _ = parsed(text) catch _ { return }
}

fn reworded_for_people(text: Str) -> Text { sql.write(parse(text, people), people) }

test "what's written for a table with text reads back as the same tree" (seed: u32) {
  condition = random_condition(seed, table: people)
  expect parse(sql.write(condition, people), people) == condition
  expect parse(sql.write_lines(condition, people), people) == condition
}

test reworded_for_people {
  "NAME = 'O''Neil'"               => "name = 'O''Neil'"
  "name != ' A -- b;'--c"          => "name <> ' A -- b;'"
  "name NOT IN ('', 'NULL', NULL)" => "NOT (name = '' OR name = 'NULL' OR name = NULL)"
  "-- it's\nname='É'AND age>18"    => "name = 'É' AND age > 18"
}

test "a text isn't put in order, and a constant has to be of its column's kind" {
  (text, offset) = each(
    ("name < 'b'", 5),
    ("name >= NULL", 5),
    ("name BETWEEN 'a' AND 'b'", 5),
    ("name NOT BETWEEN 'a' AND 'b'", 9),
    ("name = 3", 7),
    ("name = closed", 7),
    ("name = 'open", 7),
    ("name = 'a''", 7),
    ("name = 'a' 'b'", 11),
    ("name IN ('a', 3)", 14),
    ("name = '{"a".repeat(21)}'", 7),
    ("age = '3'", 6),
    ("price > 1", 0),
  )

  expect parse(text, people) fails Mistake { offset: found, .. } and found == offset
}

test "the first hidden character is named, even in a list or in a text that's too long" {
  (text, code, offset) = each(
    ("name = 'a\r\nb'", "U+000D", 7),
    ("name IN ('a', 'O''\u{9f}\t')", "U+009F", 14),
    ("name = '{"a".repeat(30)}\u{0}'", "U+0000", 7),
  )

  message = "That text has a hidden character, {code}. Type the text again without it."
  expect parse(text, people) fails Mistake { message: said, offset: found }
    and (said, found) == (message, offset)
}

test "a line break isn't blamed for a missing quote, or for a text where a number belongs" {
  expect parse(each("name = 'open\nAND age > 1", "age = '1\n'"), people) fails Mistake {
    message,
    ..,
  } and message.starts_with("Compare ")
}

// What the text is read as, or else what's said of it and of how many characters it follows.
fn outcome(text: Str) -> Text {
  reworded_for_people(text) catch mistake {
    "{mistake.message} {text.first_bytes(mistake.offset).char_count()}"
  }
}

test "outside its texts, SQL reads the same with no-break spaces, even if it's cut short" (
  seed: u32,
  length: u8?,
) {
  whole = " WHERE {sql.write(random_condition(seed, table: people), people)} ; -- why "
  plain = whole.first_bytes(if length is some(cut) { cut } else { whole.size })

  var pasted = "", is_in_text = false
  for character in plain.chars {
    if character == '\'' { is_in_text = not is_in_text }
    pasted.push_char(if character == ' ' and not is_in_text { '\u{a0}' } else { character })
  }

  expect outcome(pasted) == outcome(plain)
}
