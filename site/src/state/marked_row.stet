// The row that's marked on the trees.
import ../rows { Row }
import ../tables { shop }
import ./lab

// Until there's a better row to show, a missing price puts some unknowns on the trees.
const first_row = Row { ..shop.typical_row(), first: none }

var last_row = first_row
var is_chosen = false

// It's the verdict's own row, unless the student has chosen another since the last change. If the
// verdict has no row, the last one stays.
pub live row = match lab.verdict {
  :different(trial) | :same_rows(trial) if not @is_chosen => trial.row
  else => lab.pair.stand_in(@last_row)
}

pub fn choose(chosen: Row) {
  @last_row = chosen
  @is_chosen = true
}

// Lets the verdict's row take the place of one that was chosen.
pub fn release() { @is_chosen = false }

// Remembers the row that's marked now, in case the next verdict has none.
pub fn remember() { @last_row = @row }

pub fn reset() {
  @last_row = first_row
  @is_chosen = false
}
