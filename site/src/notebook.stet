// All of a student's work: a bench for each exercise that they've touched, and those they've
// solved.
import ./bench { Bench }
import ./exercises { Topic }

pub data Notebook { benches: Map<Topic, Bench> = Map(), solved: List<Topic> = [] }

pub fn Notebook.bench(self, topic: Topic) -> Bench {
  @benches.get(topic) else topic.exercise().start
}

// An exercise stays solved, so that the student can go on playing with it.
pub fn Notebook.keep(edit self, topic: Topic, work: Bench) {
  @benches[topic] = work
  if not @solved.has(topic) and topic.exercise().is_solved_by(work.latest.filter) {
    @solved.push(topic)
  }
}
