import ./checker { Pair }
import ./helpers { parse, random_condition, random_table, written }
import ./parser
import ./sql
import ./tables { shop }
import ./titles { law_title }

fn titles_in(text: Str) -> List<Text> {
  offers(parse(text)).map(offer => law_title(offer.law, parse(text), shop))
}

test "a law changes only the place that it's applied to" {
  filter = parse("NOT price > 1 AND NOT (stock = 2 OR NOT price > 1)")
  expect Law.push_not.apply(filter, [1, 0, 1])
    == parse("NOT price > 1 AND NOT (stock = 2 OR price <= 1)")
  expect Law.push_not.apply(filter, [1, 0, 0]) is none
  expect Law.push_not.apply(filter, [2]) is none
}

test "each offer does something, and something different" {
  expect titles_in("price > 1") == []
  expect titles_in("NOT price > 1") == ["Push NOT into the test"]
  expect titles_in("NOT (price > 1 OR stock = 2)")
    == ["Push NOT inward (De Morgan)", "Push every NOT all the way in"]
  expect titles_in("price > 1 OR price > 1")
    == ["Drop the redundant price > 1", "Pull a NOT outward (De Morgan)"]
  expect titles_in("(price > 1 AND stock = 2) OR (rating < 3 AND price > 1)") == [
    "Factor out price > 1",
    "Distribute over (price > 1 AND stock = 2)",
    "Distribute over (rating < 3 AND price > 1)",
    "Pull a NOT outward (De Morgan)",
  ]
}

test "a repeated group can be dropped, as a repeated test can" {
  expect titles_in("(price > 1 AND stock = 2) OR (price > 1 AND stock = 2)")[0]
    == "Drop the redundant (price > 1 AND stock = 2)"
}

fn first_offer(text: Str) -> Text {
  "{titles_in(text)[0]}: {written(offers(parse(text))[0].outcome)}"
}

// A law that's never offered is still proved safe, so each has to be seen where it fits.
test first_offer {
  "NOT NOT stock = 1"        => "Cancel the double NOT: stock = 1"
  "NOT stock IS NULL"        => "Push NOT into the test: stock IS NOT NULL"
  "stock = 1 IS NOT TRUE"    => "Push IS NOT TRUE inward: stock <> 1 OR stock IS NULL"
  "stock = NULL IS NOT TRUE" => "Push IS NOT TRUE inward: TRUE"
  "stock = 1 AND TRUE"       => "Simplify TRUE and FALSE: stock = 1"
  "TRUE OR stock IN (1, 2)"  => "Merge the nested groups: TRUE OR stock = 1 OR stock = 2"
}

test "no menu offers to combine a pair that one test can't stand for" {
  text = each(
    "price > 10 AND price < 20",
    "stock = 1 OR stock = 2",
    "stock > 3 AND stock < 5",
    "stock >= 3 AND stock < 4",
    "price > 10 AND rating > 2",
    "price > 10 AND (price > 20 OR stock = 0)",
  )

  for node in tree.nodes(parse(text)) {
    expect not offers(node).any(offer => offer.law is :combine(_))
  }
}

test "combining is listed only if no other rewrite gives the same filter" {
  (drop, pull) = ("Drop the redundant price > 20", "Pull a NOT outward (De Morgan)")
  expect titles_in("price > 20 AND price > 20") == [drop, pull]
  expect titles_in("price > 20 AND price > 20 AND price > 20")
    == [drop, "Combine the tests of price", pull]
  expect first_offer("stock > 0 AND price IS NULL AND price IS NOT NULL")
    == "Combine the tests of price: stock > 0 AND FALSE"
}

test "the checker confirms every offer, and its SQL reads back" (seed: u32) {
  for node in tree.nodes(random_condition(seed)) {
    for offer in offers(node) {
      expect Pair { table: shop, original: node, rewrite: offer.outcome }.check() == :identical
      expect parse(written(offer.outcome)) == offer.outcome
    }
  }
}

test "on any table, an offer can be typed for that table, and owes nothing to its rules" (
  seed: u32,
  other: u32,
) {
  table = random_table(other)
  for node in tree.nodes(random_condition(seed, table: table)) {
    for offer in offers(node) {
      expect Pair { table: table.without_rules(), original: node, rewrite: offer.outcome }.check()
        == :identical
      expect parser.parse(sql.write(offer.outcome, table), table) == offer.outcome
    }
  }
}
