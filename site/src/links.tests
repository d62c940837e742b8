import url
import ./helpers { random_condition }
import ./tree

fn opened(query: Str) -> Pair? {
  linked_work(url.find_param(query, "original"), url.find_param(query, "rewrite"))?.pair()
}

test "a whole link opens its own filters, and no shorter piece of it opens any" (a: u32, b: u32) {
  pair = Pair { table: shop, original: random_condition(a), rewrite: random_condition(b) }
  fits = tree.fits(pair.original) and tree.fits(pair.rewrite)

  link = "{query_for(pair)}"
  expect opened(link[1..]) == if fits { some(pair) } else { none }
  for end in 1..link.size { expect opened(link[1..end]) is none }
}
