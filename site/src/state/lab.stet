// The page's state, and the ways to change it.
import storage
import widgets/dialog
import widgets/toasts
import ../bench { Bench, Side }
import ../conditions { Condition }
import ../drafts { BadTable, Draft, sources_in, table_from }
import ../edits { Edit }
import ../exercises { Topic }
import ../laws { Law }
import ../tables { Table }
import ../tree
import ./history
import ./marked_row
import ./saved_work

pub const size_advice =
  "A filter can have up to {tree.max_tests} tests, on {tree.max_levels} levels."

// Each tab has its own open exercise.
live saved_topic = storage.slot("topic", Topic.every_price, area: :session)
pub live topic = @saved_topic.value

pub live solved = saved_work.notes.solved
pub live work = saved_work.notes.bench(@topic)
pub live table = @work.table()
pub live pair = @work.pair()
pub live verdict = @pair.check()
pub live tally = @pair.tally()
pub live is_solved = @topic.exercise().is_solved_by(@pair.rewrite)

// An exercise's original is its question, so that can't be changed.
pub fn is_locked(side: Side) -> Bool { side == :original and @topic != :sandbox }

pub fn apply_law(law: Law, place: [Size]) {
  var next = copy @work
  next.apply_law(law, place) catch _ { return toasts.show(size_advice) }
  history.commit(next)
}

pub fn apply_edit(side: Side, change: Edit, place: [Size]) {
  if change.apply(@work.filter(side), place, @table) is some(filter) { set_filter(side, filter) }
}

pub fn set_filter(side: Side, filter: Condition, is_typed: Bool = false) {
  var next = copy @work
  next.set(side, filter, is_typed: is_typed) catch _ { return toasts.show(size_advice) }
  history.commit(next)
}

pub data ChangedElsewhere {}

// `shown` is the table that the drafts started from. It asks if the filters can't be kept, and
// returns false if the student keeps the old table.
pub fn change_table(shown: Table, drafts: [Draft]) -> Bool fails BadTable | ChangedElsewhere {
  if saved_work.newest(@topic).table() != shown { fail ChangedElsewhere {} }
  next = table_from(drafts)
  if @work.with_table(next, sources_in(shown, drafts)) is some(converted) {
    history.commit(converted)
    return true
  }

  agrees = await dialog.confirm(
    "Start both filters afresh?",
    detail: "A filter or one of your steps can't be written for the new table. To use it, both "
      + "filters become TRUE, and your steps are cleared.",
    accept: "Start afresh",
    decline: "Keep my work",
    is_destructive: true,
  )

  if agrees {
    // The other tab may have saved while the question was open.
    if saved_work.newest(@topic).table() != shown { fail ChangedElsewhere {} }
    history.commit(Bench(:fixed(true), :fixed(true), table: next) catch _ { panic("TRUE fits") })
  }

  agrees
}

pub fn copy_original() { history.commit(@work.started_over()) }

pub action restart() {
  skip if running

  detail = "Restart clears both filters and your steps, and puts back the shop's table and the "
    + "sandbox's first filter."
  if @topic == :sandbox and not await may_replace_sandbox(detail) { return }
  history.commit(@topic.exercise().start)
}

pub fn open(chosen: Topic) {
  @saved_topic.set(chosen)
  marked_row.reset()
}

// Undo brings back what the sandbox had before, but only in this tab and until a reload. So the
// student is asked first.
fn may_replace_sandbox(detail: Str) -> Bool {
  await dialog.confirm(
    "Replace your work in the sandbox?",
    detail: detail,
    accept: "Replace it",
    decline: "Keep my work",
    is_destructive: true,
  )
}

// It asks if there's work to lose, and returns false if the student keeps it.
pub fn open_in_sandbox(take next: Bench) -> Bool {
  if not [next, Topic.sandbox.exercise().start].has(saved_work.notes.bench(:sandbox)) {
    detail = "These filters and their table open in the sandbox, which already holds other work."
    if not await may_replace_sandbox(detail) { return false }
  }

  open(:sandbox)
  history.commit(next)
  true
}
