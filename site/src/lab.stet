// The page's state.
import ./checker { Pair }
import ./parser { parse }
import ./rows { typical_row }

const example = Pair {
  original: parse("rating >= 4 AND (price <= 20 OR price > 20)"),
  rewrite: parse("rating >= 4"),
}

pub var pair = example
pub live verdict = @pair.check()

// The row that's marked on the trees.
pub live row = match @verdict {
  :different(trial) | :same_rows(trial) => trial.row
  :identical => @pair.stand_in(typical_row)
}
