// How a link carries both filters, as SQL in its query.
import ./bench { Bench }
import ./checker { Pair }
import ./parser { parse }
import ./sql
import ./tables { shop }

// The start of a filter is often a filter too. So the last one goes in parentheses, and a link
// that's been cut short can't be read.
pub fn query_for(pair: Pair) -> Href {
  enclosed = "({sql.write(pair.rewrite, pair.table)})"
  "?original={sql.write(pair.original, pair.table)}&rewrite={enclosed}"
}

// It's none if a filter is missing, can't be read or is too large.
pub fn linked_work(original: Text?, rewrite: Text?) -> Bench? {
  Bench(parse(try original, shop), parse(try rewrite, shop)) catch _ { return none }
}
