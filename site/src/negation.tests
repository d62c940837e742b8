import ./helpers { parse, random_condition }
import ./tree

test "a NOT moves down one level at a time" {
  expect push_not(parse("NOT (price > 1 AND NOT stock = 2)"))
    == parse("NOT price > 1 OR NOT NOT stock = 2")
  expect push_not(parse("NOT NOT stock = 2")) == parse("stock = 2")
  expect push_not(parse("NOT price > 1")) == parse("price <= 1")
  expect push_not(parse("price > 1")) is none
}

test "every NOT can be pushed at once" {
  expect push_every_not(parse("NOT (price < 1 OR NOT (stock IS NULL AND NOT rating = 2))"))
    == parse("price >= 1 AND (stock IS NULL AND rating <> 2)")
}

test "pushing every NOT leaves only those that stand on an IS NOT TRUE" (seed: u32) {
  for node in tree.nodes(push_every_not(random_condition(seed))) {
    expect node is not :negation(_) or node is :negation(:not_true(_))
  }
}

test "a NOT can be pulled out of a group" {
  expect pull_not(parse("NOT price > 1 AND stock = 2")) == parse("NOT (price > 1 OR stock <> 2)")
}

test "IS NOT TRUE is spelled out with the missing case" {
  expect spell_out(parse("price > 1 IS NOT TRUE")) == parse("price <= 1 OR price IS NULL")
  expect spell_out(parse("(price > 1 OR stock = 2) IS NOT TRUE"))
    == parse("price > 1 IS NOT TRUE AND stock = 2 IS NOT TRUE")
}
