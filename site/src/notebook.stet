// All of a student's work: a bench for each exercise that they've touched, and those they've
// solved.
import json { Json }
import ./bench { Bench }
import ./exercises { Topic }

pub data Notebook { benches: Map<Topic, Bench> = Map(), solved: List<Topic> = [] }

pub Notebook is Json

pub fn Notebook.bench(self, topic: Topic) -> Bench {
  @benches.get(topic) else topic.exercise().start
}

// An exercise stays solved, so that the student can go on playing with it.
pub fn Notebook.keep(edit self, topic: Topic, work: Bench) {
  @benches[topic] = work
  if not @solved.has(topic) and topic.exercise().is_solved_by(work.latest.filter) {
    @solved.push(topic)
  }
}

pub fn to_json(notes: Notebook) -> Text {
  json.encode_deep(notes) catch _ { panic("a filter has only a few levels") }
}
