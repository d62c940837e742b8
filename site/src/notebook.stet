// All of a student's work: a bench for each exercise that they've touched, and those they've
// solved.
import json { Json }
import ./bench { Bench }
import ./exercises { Topic }

pub data Notebook { benches: Map<Topic, Bench> = Map(), solved: List<Topic> = [] }

pub Notebook is Json

// Saved work is set aside if it answers another question, as it would once an exercise is revised.
pub fn Notebook.bench(self, topic: Topic) -> Bench {
  start = topic.exercise().start
  saved = @benches.get(topic) else return start
  if topic == :sandbox or saved.original == start.original { saved } else { start }
}

// An exercise stays solved, so that the student can go on playing with it.
pub fn Notebook.keep(edit self, topic: Topic, work: Bench) {
  @benches[topic] = work
  if not @solved.has(topic) and topic.exercise().is_solved_by(work.latest.filter) {
    @solved.push(topic)
  }
}

pub fn to_json(notes: Notebook) -> Text {
  json.encode_deep(notes) catch _ { panic("a filter has only a few levels") }
}

test "only the sandbox keeps an original of its own" {
  other = Bench(:fixed(true), :fixed(false))
  var notes = Notebook {}
  notes.keep(:factoring, other)
  notes.keep(:sandbox, other)
  expect notes.bench(:factoring) == Topic.factoring.exercise().start
  expect notes.bench(:sandbox) == other
}
