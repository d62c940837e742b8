// How a link carries both filters, as SQL in its query.
import ./bench { Bench }
import ./checker { Pair }
import ./parser { parse }
import ./sql

pub fn query_for(pair: Pair) -> Href {
  "?original={sql.write(pair.original)}&rewrite={sql.write(pair.rewrite)}"
}

// It's none if a filter is missing, can't be read or is too large.
pub fn linked_work(original: Text?, rewrite: Text?) -> Bench? {
  Bench(parse(try original), parse(try rewrite)) catch _ { return none }
}
