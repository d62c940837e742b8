// The open exercise, what the lab says of its work, and the ways to change its filters.
import storage
import widgets/toasts
import ../bench { Side }
import ../conditions { Condition }
import ../edits { Edit }
import ../exercises { Topic }
import ../laws { Law }
import ../tree
import ./history
import ./marked_row
import ./sandbox
import ./saved_work

pub const size_advice =
  "A filter can have up to {tree.max_tests} tests, on {tree.max_levels} levels."

// Each tab has its own open exercise.
live saved_topic = storage.slot("topic", Topic.every_price, area: :session)
pub live topic = @saved_topic.value

pub live solved = saved_work.notes.solved
pub live work = saved_work.notes.bench(@topic)
pub live table = @work.table()
pub live pair = @work.pair()
pub live verdict = @pair.check()
pub live tally = @pair.tally()
pub live is_solved = @topic.exercise().is_solved_by(@pair.rewrite)

pub fn open(chosen: Topic) {
  @saved_topic.set(chosen)
  marked_row.reset()
}

// An exercise's original is its question, so that can't be changed.
pub fn is_locked(side: Side) -> Bool { side == :original and @topic != :sandbox }

pub fn apply_law(law: Law, place: [Size]) {
  var next = copy @work
  next.apply_law(law, place) catch _ { return toasts.show(size_advice) }
  history.commit(next)
}

pub fn apply_edit(side: Side, change: Edit, place: [Size]) {
  if change.apply(@work.filter(side), place, @table) is some(filter) { set_filter(side, filter) }
}

pub fn set_filter(side: Side, filter: Condition, is_typed: Bool = false) {
  var next = copy @work
  next.set(side, filter, is_typed: is_typed) catch _ { return toasts.show(size_advice) }
  history.commit(next)
}

pub fn copy_original() { history.commit(@work.started_over()) }

pub action restart() {
  skip if running

  if @topic == :sandbox and not await sandbox.may_restart() { return }
  history.commit(@topic.exercise().start)
}
