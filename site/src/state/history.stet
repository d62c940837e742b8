// Each exercise's Undo and Redo. Every change to the open exercise goes through `commit`.
import extra/undo { History }
import ../bench { Bench }
import ../exercises { Topic }
import ./lab
import ./marked_row
import ./saved_work

pub type Direction = undo | redo

var histories = Map<Topic, History<Bench>>()

pub live can_undo = @histories.get(lab.topic)?.can_undo() else false
pub live can_redo = @histories.get(lab.topic)?.can_redo() else false

// Makes a change that one Undo takes back.
pub fn commit(next: Bench) {
  if next == lab.work { return }

  // If this replaces a save that the tab missed, that's what Undo has to bring back.
  replaced = saved_work.newest(lab.topic)
  @histories.get_or_insert(lab.topic, History.new()).record(replaced)
  replace_work(next)
}

pub fn go(direction: Direction) {
  // If the tab missed a change to this exercise, finding that leaves nothing to undo or redo.
  var work = saved_work.newest(lab.topic)
  edit own = @histories.get_or_insert(lab.topic, History.new())
  has_moved = if direction == :undo { own.undo(edit work) } else { own.redo(edit work) }
  if has_moved { replace_work(work) }
}

pub fn forget(topic: Topic) { _ = @histories.swap_remove(topic) }

fn replace_work(next: Bench) {
  marked_row.remember()
  marked_row.release()
  saved_work.save(lab.topic, next)
}
