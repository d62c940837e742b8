// All of a student's work: a bench for each exercise that they've touched, and those they've
// solved.
import json { Json }
import ./bench { Bench, is_within_limit }
import ./exercises { Topic }
import ./meaning { pass_the_same_rows }
import ./salvage { Found }
import ./tables { shop }

// Other files can't write these fields, so a tick can only come from a method here.
pub type Notebook {
  benches: Map<Topic, Bench> = Map(),
  pub readonly solved: List<Topic> = [],
  pub readonly damage: Damage = Damage {},
}
  // A tick stays once it's earned.
  claim every method {
    every topic in old @solved { @solved.has(topic) }
  }
  // A tick is never given while the two filters that the student sees pass different rows.
  claim every method {
    every topic in @solved {
      (old @solved).has(topic)
        or pass_the_same_rows(
          @bench(topic).table(),
          @bench(topic).original,
          @bench(topic).latest.filter,
        )
    }
  }

pub Notebook is Json { skip damage }

// What was wrong with the text that a notebook was read from. `is_garbled` says that it couldn't be
// read as a whole.
pub data Damage { set_aside: List<Topic> = [], is_garbled: Bool = false }

pub fn Notebook.new() -> Notebook {
  claim result.solved.is_empty()

  Notebook {}
}

// Saved work is set aside if it answers another question, as it would once an exercise is revised.
pub fn Notebook.bench(self, topic: Topic) -> Bench {
  claim topic == :sandbox or result.original == topic.exercise().start.original
  claim topic == :sandbox or result.table() == shop

  start = topic.exercise().start
  saved = @benches.get(topic) else return start
  if answers(topic, saved) { saved } else { start }
}

fn answers(topic: Topic, work: Bench) -> Bool {
  topic == :sandbox or (work.original == topic.exercise().start.original and work.table() == shop)
}

// An exercise stays solved, so that the student can go on playing with it.
pub fn Notebook.keep(edit self, topic: Topic, work: Bench) {
  claim if topic == :sandbox
      or (work.original == (old self).bench(topic).original and work.table() == shop) {
    @bench(topic) == work
  }

  claim @solved.has(topic)
    == ((old @solved).has(topic) or topic.exercise().is_solved_by(@bench(topic).latest.filter))

  // The other exercises keep their work, and gain no tick.
  claim every other: Topic {
    if other != topic {
      @bench(other) == (old self).bench(other) and @solved.has(other) == (old @solved).has(other)
    }
  }

  @benches[topic] = work
  if not @solved.has(topic) and topic.exercise().is_solved_by(@bench(topic).latest.filter) {
    @solved.push(topic)
  }
}

// It's none if nothing in the text can be made out.
pub fn from_json(text: Str) -> Notebook? {
  // Whatever is in storage, no filter that's read from it is past the size limit.
  claim if result is some(notes) {
    every _, work in notes.benches { is_within_limit(work) }
  }

  whole = json.decode_strict<Notebook>(text) catch _ {
    found = salvage.search(text)
    if found.benches.is_empty() and found.ticks.is_empty() { return none }
    return restore(found, is_garbled: true)
  }

  var benches = Map<Topic, List<Bench>>()
  for topic, work in whole.benches { benches[topic] = [work] }
  restore(Found { benches, ticks: whole.solved }, is_garbled: false)
}

fn restore(found: Found, is_garbled: Bool) -> Notebook {
  claim result.solved == found.ticks
  claim every _, work in result.benches { is_within_limit(work) }

  // What an exercise opens with depends on nothing but what was found under its own name.
  claim every topic, benches in found.benches {
    question = topic.exercise().start.original
    if benches.any(
      work => is_within_limit(work)
        and work.suits_table()
        and (topic == :sandbox or (work.original == question and work.table() == shop))
    ) {
      benches.has(result.bench(topic)) and not result.damage.set_aside.has(topic)
    } else {
      result.bench(topic) == topic.exercise().start and result.damage.set_aside.has(topic)
    }
  }

  claim every topic in result.damage.set_aside { found.benches.has(topic) }

  var kept = Map<Topic, Bench>(), set_aside = List<Topic>()
  for topic, benches in found.benches {
    match benches.first_where(work => is_usable(topic, work)) {
      some(work) => kept[topic] = work
      none => set_aside.push(topic)
    }
  }

  Notebook { benches: kept, solved: found.ticks, damage: Damage { set_aside, is_garbled } }
}

fn is_usable(topic: Topic, work: Bench) -> Bool {
  work.fits() and work.suits_table() and answers(topic, work)
}

pub fn to_json(notes: Notebook) -> Text {
  json.encode_deep(notes) catch _ { panic("a filter has only a few levels") }
}
