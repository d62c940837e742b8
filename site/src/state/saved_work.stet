// The work that's kept in the browser, which every tab shares.
//
// Another tab may save at any time. This one usually hears of that, and `follow_other_tab` runs. A
// tab that was frozen may have missed it, so whatever could erase that save starts from `newest`.
import storage
import ../bench { Bench }
import ../exercises { Topic }
import ../notebook { Notebook }
import ./damage_notice
import ./history
import ./marked_row

live slot = storage.slot(
  "notebook",
  Notebook(),
  from_text: notebook.from_json,
  to_text: notebook.to_json,
  on.outside_change: follow_other_tab(),
)

pub live notes = @slot.value

// Each exercise's work as this tab last saved it, which is where its history leads.
var own_work = Map<Topic, Bench>()

pub fn save(topic: Topic, work: Bench) {
  @own_work[topic] = work
  @slot.change(it => it.keep(topic, work))
}

// Reads storage again. If that finds a missed save, `follow_other_tab` runs before this returns.
pub fn newest(topic: Topic) -> Bench {
  @slot.read_again()
  @notes.bench(topic)
}

// Once another tab has changed an exercise, an Undo here would erase that, and a row that was
// chosen here would hide its counterexample.
fn follow_other_tab() {
  for topic, work in @own_work {
    if work != @notes.bench(topic) { history.forget(topic) }
  }

  marked_row.release()
  report_damage()
}

task check_on_opening { report_damage() }

fn report_damage() { damage_notice.show(@notes.damage, @slot.is_unreadable) }
