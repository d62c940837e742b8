// The page's state, and the ways to change it.
import extra/undo { History }
import widgets/toasts
import ./bench { Bench, Side }
import ./conditions { Condition }
import ./edits { Edit }
import ./laws { Law }
import ./parser { parse }
import ./rows { typical_row }
import ./tree

pub const size_advice =
  "A filter can have up to {tree.max_tests} tests, on {tree.max_levels} levels."

const example = Bench(parse("rating >= 4 AND (price <= 20 OR price > 20)"), parse("rating >= 4"))

pub var work = example
pub var history = History<Bench>.new()
pub live pair = @work.pair()
pub live verdict = @pair.check()

// The row that's marked on the trees.
pub live row = match @verdict {
  :different(trial) | :same_rows(trial) => trial.row
  :identical => @pair.stand_in(typical_row)
}

pub fn apply_law(law: Law, place: [Size]) {
  var next = @work
  next.apply_law(law, place) catch _ { return toasts.show(size_advice) }
  commit(next)
}

pub fn apply_edit(side: Side, change: Edit, place: [Size]) {
  if change.apply(@work.filter(side), place) is some(filter) { set_filter(side, filter) }
}

pub fn set_filter(side: Side, filter: Condition) {
  var next = @work
  next.set(side, filter) catch _ { return toasts.show(size_advice) }
  commit(next)
}

pub fn step_back() { @history.undo(edit @work) }

pub fn step_forward() { @history.redo(edit @work) }

pub fn copy_original() { commit(Bench(@work.original, @work.original)) }

fn commit(take next: Bench) {
  if next == @work { return }
  @history.record(@work)
  @work = next
}
