// How a link carries both filters, as SQL in its query, and their table if that isn't the shop's.
import json
import ./bench { Bench }
import ./checker { Pair }
import ./parser { parse }
import ./sql
import ./tables { Table, shop }

// The start of a filter is often a filter too. So the last one goes in parentheses, after all the
// rest, and a link that's been cut short can't be read.
pub fn query_for(pair: Pair) -> Href {
  original = sql.write(pair.original, pair.table)
  enclosed = "({sql.write(pair.rewrite, pair.table)})"
  if pair.table == shop { return "?original={original}&rewrite={enclosed}" }

  "?table={json.encode(pair.table)}&original={original}&rewrite={enclosed}"
}

// It's none if the table is bad, or if a filter is missing, can't be read or is too large.
pub fn linked_work(own_table: Text?, original: Text?, rewrite: Text?) -> Bench? {
  {
    table = if own_table is some(text) { json.decode_strict<Table>(text) } else { shop }
    Bench(parse(try original, table), parse(try rewrite, table), table: table)
  } catch _ {
    return none
  }
}
