import random
import ./parser { parse }

fn answering(topic: Topic, rewrite: Str) -> Bench {
  Bench(topic.exercise().start.original, parse(rewrite))
}

test "only the sandbox keeps an original of its own" {
  other = Bench(:fixed(true), :fixed(false))
  var notes = Notebook()
  notes.keep(:factoring, other)
  notes.keep(:sandbox, other)
  expect notes.bench(:factoring) == Topic.factoring.exercise().start
  expect notes.bench(:sandbox) == other
}

test "a tick takes both the same rows and the other goals, and is given just once" {
  var notes = Notebook()
  notes.keep(:not_in, answering(:not_in, each("TRUE", "stock = NULL", "FALSE OR FALSE")))
  expect notes.solved == []

  for rewrite in ["FALSE", "TRUE", "FALSE"] {
    notes.keep(:not_in, answering(:not_in, rewrite))
    expect notes.solved == [:not_in]
  }
}

test "work that's set aside earns no tick" {
  var notes = Notebook()
  notes.keep(:not_in, Bench(:fixed(true), :fixed(false)))
  expect notes.solved == []
}

// It has work in every exercise, and two ticks.
fn full_notebook() -> Notebook {
  var notes = Notebook()
  for topic in Topic.all {
    var work = copy topic.exercise().start
    work.set(:rewrite, parse("stock = {Int(topic)} OR price IS NULL"), is_typed: true)
    if topic == :not_in { work.set(:rewrite, parse("FALSE")) }
    if topic == :boundary { work.set(:rewrite, parse("price >= 10 AND rating <= 4")) }
    notes.keep(topic, work)
  }

  notes
}

const scraps: List<Text> = [
  "", "0", "9999999", "x", "null", `"`, `\`, ",", ":", "[", "]", `{`, `}`, `}]],`, `"tangle"`,
  `"solved"`, `"solved":[`, `["de_morgan",{}]`,
]

test "damage to one exercise's text costs no other its work, and none its tick" (seed: u32) {
  notes = full_notebook()
  expect notes.solved == [:boundary, :not_in]

  var rng = random.new(seed)
  topic = Topic.all[rng.below(Topic.all.size)]
  entry = json.encode_deep((topic, notes.bench(topic)))
  from = rng.below(entry.size)
  to = min(entry.size, from + [0, 1, 5, entry.size][rng.below(4)])
  damaged = concat([entry[..from], scraps[rng.below(scraps.size)], entry[to..]]).utf8_lossy()

  saved = to_json(notes)
  expect saved.contains(entry)
  found = from_json(saved.replace(entry, damaged)) else panic("all the work was lost")
  expect found.solved == notes.solved
  expect Topic.all.all(other => other == topic or found.bench(other) == notes.bench(other))
}
