import ./parser { parse }

fn answering(topic: Topic, rewrite: Str) -> Bench {
  Bench(topic.exercise().start.original, parse(rewrite))
}

test "only the sandbox keeps an original of its own" {
  other = Bench(:fixed(true), :fixed(false))
  var notes = Notebook()
  notes.keep(:factoring, other)
  notes.keep(:sandbox, other)
  expect notes.bench(:factoring) == Topic.factoring.exercise().start
  expect notes.bench(:sandbox) == other
}

test "a tick takes both the same rows and the other goals, and is given just once" {
  var notes = Notebook()
  notes.keep(:not_in, answering(:not_in, each("TRUE", "stock = NULL", "FALSE OR FALSE")))
  expect notes.solved == []

  for rewrite in ["FALSE", "TRUE", "FALSE"] {
    notes.keep(:not_in, answering(:not_in, rewrite))
    expect notes.solved == [:not_in]
  }
}

test "work that's set aside earns no tick" {
  var notes = Notebook()
  notes.keep(:not_in, Bench(:fixed(true), :fixed(false)))
  expect notes.solved == []
}
