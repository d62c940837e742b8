import ./helpers { parse, people, random_condition, rating, stock, written }
import ./parser
import ./sql
import ./tables { shop }

fn edited(text: Str, change: Edit, place: [Size]) -> Text? {
  change.apply(parse(text), place, shop).map(written)
}

test "a new test joins the nearest group that has its joiner, or starts one" {
  both = "stock = 1 AND stock = 2"
  expect edited(both, :add_test(:all_of), []) == "stock = 1 AND stock = 2 AND price > 20"
  expect edited(both, :add_test(:all_of), [0]) == "stock = 1 AND stock = 2 AND price > 20"
  expect edited(both, :add_test(:any_of), [0]) == "(stock = 1 OR price > 20) AND stock = 2"
}

test "deleting leaves no empty NOT, and no group of one" {
  expect edited("stock = 1 AND NOT stock = 2", :delete, [1, 0]) == "stock = 1"
  expect edited("NOT stock = 2", :delete, [0]) == "TRUE"
}

test "a part moves within its group, and no further" {
  three = "stock = 1 OR stock = 2 OR stock = 3"
  expect edited(three, :move_up, [1]) == "stock = 2 OR stock = 1 OR stock = 3"
  expect edited(three, :move_down, [1]) == "stock = 1 OR stock = 3 OR stock = 2"
  expect edited(three, :move_up, [0]) is none
  expect edited(three, :move_down, [2]) is none
}

test "a test keeps its number in another column, if it fits there" {
  expect with_column(parse("price < 4.5"), rating, shop) == parse("rating < 4.5")
  expect with_column(parse("price < 4.5"), stock, shop) == parse("stock < 5")
  expect with_column(parse("price = NULL"), stock, shop) == parse("stock = NULL")
}

test "any edit at any place gives a tree that SQL can spell" (
  seed: u32,
  change: Edit,
  turns: List<Bool>,
) {
  if change is :replace(_) { return }
  place: List<Size> = turns.map(is_second => if is_second { 1 } else { 0 })
  after = change.apply(random_condition(seed), place[..min(place.size, 2)], shop) else return
  expect parse(written(after)) == after
}

fn moved(text: Str, name: Str) -> Text {
  column = people.find(name) else panic("there's no such column")
  sql.write(with_column(parser.parse(text, people), column, people), people)
}

test moved {
  "age > 18", "name"   => "name = 'abc'"
  "age <> 18", "name"  => "name <> 'abc'"
  "age > NULL", "name" => "name = NULL"
  "TRUE", "name"       => "name = 'abc'"
  "name <> '3'", "age" => "age <> 5"
}
