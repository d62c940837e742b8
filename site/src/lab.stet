// The page's state, and the ways to change it.
import extra/undo { History }
import widgets/toasts
import ./bench { Bench, Side }
import ./conditions { Condition }
import ./edits { Edit }
import ./laws { Law }
import ./parser { parse }
import ./rows { Row, typical_row }
import ./tree

pub const size_advice =
  "A filter can have up to {tree.max_tests} tests, on {tree.max_levels} levels."

const example = Bench(parse("rating >= 4 AND (price <= 20 OR price > 20)"), parse("rating >= 4"))

pub var work = example
pub var history = History<Bench>.new()
pub live pair = @work.pair()
pub live verdict = @pair.check()

// Until there's a better row to show, a missing price puts some unknowns on the trees.
var last_row = Row { ..typical_row, price: none }
var is_row_chosen = false

// The row that's marked on the trees. That's the verdict's own, unless the student has chosen
// another since the last change. When a change mends the rewrite, the row that exposed it stays.
pub live row = match @verdict {
  :different(trial) | :same_rows(trial) if not @is_row_chosen => trial.row
  else => @pair.stand_in(@last_row)
}

pub fn choose_row(chosen: Row) {
  @last_row = chosen
  @is_row_chosen = true
}

fn release_row() {
  @last_row = @row
  @is_row_chosen = false
}

pub fn apply_law(law: Law, place: [Size]) {
  var next = @work
  next.apply_law(law, place) catch _ { return toasts.show(size_advice) }
  commit(next)
}

pub fn apply_edit(side: Side, change: Edit, place: [Size]) {
  if change.apply(@work.filter(side), place) is some(filter) { set_filter(side, filter) }
}

pub fn set_filter(side: Side, filter: Condition) {
  var next = @work
  next.set(side, filter) catch _ { return toasts.show(size_advice) }
  commit(next)
}

pub fn step_back() {
  release_row()
  @history.undo(edit @work)
}

pub fn step_forward() {
  release_row()
  @history.redo(edit @work)
}

pub fn copy_original() { commit(Bench(@work.original, @work.original)) }

fn commit(take next: Bench) {
  if next == @work { return }
  release_row()
  @history.record(@work)
  @work = next
}
