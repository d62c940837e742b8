// The page's state, and the ways to change it.
import storage
import extra/undo { History }
import widgets/dialog
import widgets/toasts
import ../bench { Bench, Side }
import ../conditions { Condition }
import ../drafts { BadTable, Draft, sources_in, table_from }
import ../edits { Edit }
import ../exercises { Topic }
import ../laws { Law }
import ../notebook { Notebook }
import ../tables { Table }
import ../tree
import ./damage_notice
import ./marked_row

pub const size_advice =
  "A filter can have up to {tree.max_tests} tests, on {tree.max_levels} levels."

var histories = Map<Topic, History<Bench>>()

// Each exercise's work as this tab last left it, which is where its history leads.
var own_work = Map<Topic, Bench>()

live saved_notes = storage.slot(
  "notebook",
  Notebook(),
  from_text: notebook.from_json,
  to_text: notebook.to_json,
  on.outside_change: follow_other_tab(),
)

pub live notes = @saved_notes.value

// Each tab has its own open exercise.
live saved_topic = storage.slot("topic", Topic.every_price, area: :session)
pub live topic = @saved_topic.value

pub live work = @notes.bench(@topic)
pub live table = @work.table()
pub live pair = @work.pair()
pub live verdict = @pair.check()
pub live tally = @pair.tally()
pub live is_solved = @topic.exercise().is_solved_by(@pair.rewrite)
pub live can_undo = @histories.get(@topic)?.can_undo() else false
pub live can_redo = @histories.get(@topic)?.can_redo() else false

// Once another tab has changed an exercise, an Undo here would erase that, and a row that was
// chosen here would hide its counterexample.
fn follow_other_tab() {
  for changed, left in @own_work {
    if left != @notes.bench(changed) { _ = @histories.swap_remove(changed) }
  }

  marked_row.release()
  report_damage()
}

task check_saved_work { report_damage() }

fn report_damage() {
  damage_notice.show(@notes.damage, @saved_notes.is_unreadable)
}

// An exercise's original is its question, so that can't be changed.
pub fn is_locked(side: Side) -> Bool { side == :original and @topic != :sandbox }

pub fn apply_law(law: Law, place: [Size]) {
  var next = copy @work
  next.apply_law(law, place) catch _ { return toasts.show(size_advice) }
  commit(next)
}

pub fn apply_edit(side: Side, change: Edit, place: [Size]) {
  if change.apply(@work.filter(side), place, @table) is some(filter) { set_filter(side, filter) }
}

pub fn set_filter(side: Side, filter: Condition, is_typed: Bool = false) {
  var next = copy @work
  next.set(side, filter, is_typed: is_typed) catch _ { return toasts.show(size_advice) }
  commit(next)
}

pub data ChangedElsewhere {}

// `shown` is the table that the drafts started from. It asks if the filters can't be kept, and
// returns false if the student keeps the old table.
pub fn change_table(shown: Table, drafts: [Draft]) -> Bool fails BadTable | ChangedElsewhere {
  check_table_is(shown)
  next = table_from(drafts)
  if @work.with_table(next, sources_in(shown, drafts)) is some(converted) {
    commit(converted)
    return true
  }

  agrees = await dialog.confirm(
    "Start both filters afresh?",
    detail: "A filter or one of your steps can't be written for the new table. To use it, both "
      + "filters become TRUE, and your steps are cleared.",
    accept: "Start afresh",
    decline: "Keep my work",
    is_destructive: true,
  )

  if agrees {
    check_table_is(shown)
    commit(Bench(:fixed(true), :fixed(true), table: next) catch _ { panic("TRUE fits") })
  }

  agrees
}

// It reads the saved work again, since this tab may have missed a save.
fn check_table_is(shown: Table) {
  @saved_notes.read_again()
  if @table != shown { fail ChangedElsewhere {} }
}

pub fn copy_original() { commit(@work.started_over()) }

pub action restart() {
  skip if running

  detail = "Restart clears both filters and your steps, and puts back the shop's table and the "
    + "sandbox's first filter."
  if @topic == :sandbox and not await may_replace_sandbox(detail) { return }
  commit(@topic.exercise().start)
}

// A tab that was frozen may have missed a save, so each use of a history looks for one first.
pub fn step_back() {
  @saved_notes.read_again()
  var earlier = copy @work
  if @histories.get_or_insert(@topic, History.new()).undo(edit earlier) { show(earlier) }
}

pub fn step_forward() {
  @saved_notes.read_again()
  var later = copy @work
  if @histories.get_or_insert(@topic, History.new()).redo(edit later) { show(later) }
}

pub fn open(chosen: Topic) {
  @saved_topic.set(chosen)
  marked_row.reset()
}

// Undo brings back what the sandbox had before, but only in this tab and until a reload. So the
// student is asked first.
fn may_replace_sandbox(detail: Str) -> Bool {
  await dialog.confirm(
    "Replace your work in the sandbox?",
    detail: detail,
    accept: "Replace it",
    decline: "Keep my work",
    is_destructive: true,
  )
}

// It asks if there's work to lose, and returns false if the student keeps it.
pub fn open_in_sandbox(take next: Bench) -> Bool {
  if not [next, Topic.sandbox.exercise().start].has(@notes.bench(:sandbox)) {
    detail = "These filters and their table open in the sandbox, which already holds other work."
    if not await may_replace_sandbox(detail) { return false }
  }

  open(:sandbox)
  commit(next)
  true
}

fn commit(next: Bench) {
  if next == @work { return }
  @saved_notes.read_again()
  before = @work
  @histories.get_or_insert(@topic, History.new()).record(before)
  show(next)
}

fn show(next: Bench) {
  marked_row.remember()
  marked_row.release()
  open_topic = @topic
  @own_work[open_topic] = next
  @saved_notes.change(it => it.keep(open_topic, next))
}
