// The changes to the sandbox that may cost the student's work, and so ask first.
import widgets/dialog
import ../bench { Bench }
import ../drafts { BadTable, Draft, sources_in, table_from }
import ../exercises { Topic }
import ../tables { Table }
import ./history
import ./lab
import ./saved_work

pub data ChangedElsewhere {}

// `shown` is the table that the drafts started from. It asks if the filters can't be kept, and
// returns false if the student keeps the old table.
pub fn change_table(shown: Table, drafts: [Draft]) -> Bool fails BadTable | ChangedElsewhere {
  work = newest_work_on(shown)
  next = table_from(drafts)
  if work.with_table(next, sources_in(shown, drafts)) is some(converted) {
    history.commit(converted)
    return true
  }

  agrees = await dialog.confirm(
    "Start both filters afresh?",
    detail: "A filter or one of your steps can't be written for the new table. To use it, both "
      + "filters become TRUE, and your steps are cleared.",
    accept: "Start afresh",
    decline: "Keep my work",
    is_destructive: true,
  )

  if agrees {
    // Another tab may have saved while the question was open.
    _ = newest_work_on(shown)
    history.commit(Bench(:fixed(true), :fixed(true), table: next) catch _ { panic("TRUE fits") })
  }

  agrees
}

// It fails if another tab has put the work on a different table.
fn newest_work_on(table: Table) -> Bench fails ChangedElsewhere {
  work = saved_work.newest(:sandbox)
  if work.table() != table { fail ChangedElsewhere {} }
  work
}

pub fn may_restart() -> Bool {
  await may_replace(
    "Restart clears both filters and your steps, and puts back the shop's table and the "
      + "sandbox's first filter."
  )
}

// It asks if there's work to lose, and returns false if the student keeps it.
pub fn open_with(take next: Bench) -> Bool {
  if not [next, Topic.sandbox.exercise().start].has(saved_work.notes.bench(:sandbox)) {
    detail = "These filters and their table open in the sandbox, which already holds other work."
    if not await may_replace(detail) { return false }
  }

  lab.open(:sandbox)
  history.commit(next)
  true
}

// Undo brings back what the sandbox had before, but only in this tab and until a reload. So the
// student is asked first.
fn may_replace(detail: Str) -> Bool {
  await dialog.confirm(
    "Replace your work in the sandbox?",
    detail: detail,
    accept: "Replace it",
    decline: "Keep my work",
    is_destructive: true,
  )
}
