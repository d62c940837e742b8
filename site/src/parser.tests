import ./helpers { random_condition }
import ./sql

fn reworded(text: Str) -> Text { sql.write(parse(text)) }

test "what's written reads back as the same tree" (seed: u32) {
  condition = random_condition(seed)
  expect parse(sql.write(condition)) == condition
}

test "the text that Type SQL opens on reads back as the same tree" (seed: u32) {
  condition = random_condition(seed)
  expect parse(sql.write_lines(condition)) == condition
  expect sql.write_lines(condition).replace("\n", " ") == sql.write(condition)
}

test "any comparison reads back" (column: Column, operator: Operator, constant: Constant?) {
  comparison = Condition.compare(column, operator, constant)
  expect parse(sql.write(comparison)) == comparison
}

test "IS binds most tightly, then NOT, AND and OR" {
  expect reworded("not price>1 and stock=2 or rating<=3")
    == "(NOT (price > 1) AND stock = 2) OR rating <= 3"
  expect reworded("not price > 1 is not true") == "NOT ((price > 1) IS NOT TRUE)"
}

test "a pasted clause may have WHERE, comments and a semicolon" {
  expect reworded("WHERE Price != -0.50 -- why\n;") == "price <> -0.5"
}

test "a comment may come straight after a number" {
  expect reworded("stock > -1--why\nAND stock <--and\n3") == "stock > -1 AND stock < 3"
}

test "IN and BETWEEN are spelled out" {
  expect reworded("stock NOT IN (0, NULL)") == "NOT (stock = 0 OR stock = NULL)"
  expect reworded("stock IN (7)") == "stock = 7"
  expect reworded("price BETWEEN 1 AND 2 AND TRUE") == "(price >= 1 AND price <= 2) AND TRUE"
}

test "a mistake says where it is" {
  expect parse("") fails Mistake { offset: 0, .. }
  expect parse("price > 1 AND prices > 2") fails Mistake { offset: 14, .. }
  expect parse(each("price2 > 1", "price_usd > 1")) fails Mistake { offset: 0, .. }
  expect parse("(price > 1") fails Mistake { offset: 10, .. }
  expect parse("price > 1 stock > 2") fails Mistake { offset: 10, .. }
  expect parse("stock > 2.5") fails Mistake { offset: 8, .. }
  expect parse("stock IS 2") fails Mistake { offset: 9, .. }
  expect parse("(".repeat(5000)) fails Mistake { message: "That's nested too deeply.", .. }
}

test "SQL that's unfinished, or that the lab doesn't know, is never read as something else" {
  ending = each("IS TRUE", "IS FALSE", "IS NOT FALSE", "IS NULL", "IS NOT", "IS", "AND", "; TRUE")
  expect parse("(stock > 1) {ending}") fails Mistake { .. }
}

test "a malformed test is refused" {
  tests: List<Text> = [
    "> 2-1", "> 1e3", "> - 1", "> price", "IS", "IS NOT", "NOT = 1", "BETWEEN 1 2",
    "BETWEEN 1 OR 2", "IN 1)", "IN ()", "IN (1 2)", "IN (1,)", "IN (1",
  ]

  for rest in tests { expect parse("stock {rest}") fails Mistake { .. } }
}

test "no text makes the parser panic" (text: Text) {
  _ = parse(text) catch _ { return }
}
