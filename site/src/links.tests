import url
import ./helpers { random_condition, random_table }
import ./tree

fn opened(query: Str) -> Pair? {
  linked_work(
    url.find_param(query, "table"),
    url.find_param(query, "original"),
    url.find_param(query, "rewrite"),
  )?.pair()
}

test "a whole link opens its own filters, and no shorter piece of it opens any" (
  a: u32,
  b: u32,
  seed: u32?,
) {
  table = if seed is some(own) { random_table(own) } else { shop }
  pair = Pair {
    table,
    original: random_condition(a, table: table),
    rewrite: random_condition(b, table: table),
  }

  fits = tree.fits(pair.original) and tree.fits(pair.rewrite)

  link = "{query_for(pair)}"
  expect opened(link[1..]) == if fits { some(pair) } else { none }
  for end in 1..link.size { expect opened(link[1..end]) is none }
}
