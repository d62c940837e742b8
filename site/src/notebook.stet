// All of a student's work: a bench for each exercise that they've touched, and those they've
// solved.
import json { Json }
import ./bench { Bench, is_within_limit }
import ./exercises { Topic }
import ./meaning { pass_the_same_rows }

// Other files can't write these fields, so a tick can only come from a method here.
pub type Notebook { benches: Map<Topic, Bench> = Map(), pub readonly solved: List<Topic> = [] }
  // A tick stays once it's earned.
  claim every method {
    every topic in old @solved { @solved.has(topic) }
  }
  // A tick is never given while the two filters that the student sees pass different rows.
  claim every method {
    every topic in @solved {
      (old @solved).has(topic)
        or pass_the_same_rows(@bench(topic).original, @bench(topic).latest.filter)
    }
  }

pub Notebook is Json

pub fn Notebook.new() -> Notebook {
  claim result.solved.is_empty()

  Notebook {}
}

// Saved work is set aside if it answers another question, as it would once an exercise is revised.
pub fn Notebook.bench(self, topic: Topic) -> Bench {
  claim topic == :sandbox or result.original == topic.exercise().start.original

  start = topic.exercise().start
  saved = @benches.get(topic) else return start
  if topic == :sandbox or saved.original == start.original { saved } else { start }
}

// An exercise stays solved, so that the student can go on playing with it.
pub fn Notebook.keep(edit self, topic: Topic, work: Bench) {
  claim if topic == :sandbox or work.original == (old self).bench(topic).original {
    @bench(topic) == work
  }

  claim @solved.has(topic)
    == ((old @solved).has(topic) or topic.exercise().is_solved_by(@bench(topic).latest.filter))

  // The other exercises keep their work, and gain no tick.
  claim every other: Topic {
    if other != topic {
      @bench(other) == (old self).bench(other) and @solved.has(other) == (old @solved).has(other)
    }
  }

  @benches[topic] = work
  if not @solved.has(topic) and topic.exercise().is_solved_by(@bench(topic).latest.filter) {
    @solved.push(topic)
  }
}

pub fn from_json(text: Str) -> Notebook? {
  // Whatever is in storage, no filter that's read from it is past the size limit.
  claim if result is some(notes) {
    every _, work in notes.benches { is_within_limit(work) }
  }

  json.try_decode<Notebook>(text)
}

pub fn to_json(notes: Notebook) -> Text {
  json.encode_deep(notes) catch _ { panic("a filter has only a few levels") }
}
