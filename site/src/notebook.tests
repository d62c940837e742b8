import random
import ./helpers { parse, people }
import ./parser
import ./tables { Definition, Table }

fn answering(topic: Topic, rewrite: Str) -> Bench {
  Bench(topic.exercise().start.original, parse(rewrite))
}

test "only the sandbox keeps an original of its own" {
  other = Bench(:fixed(true), :fixed(false))
  var notes = Notebook()
  notes.keep(:factoring, other)
  notes.keep(:sandbox, other)
  expect notes.bench(:factoring) == Topic.factoring.exercise().start
  expect notes.bench(:sandbox) == other
}

test "a tick takes both the same rows and the other goals, and is given just once" {
  var notes = Notebook()
  notes.keep(:not_in, answering(:not_in, each("TRUE", "stock = NULL", "FALSE OR FALSE")))
  expect notes.solved == []

  for rewrite in ["FALSE", "TRUE", "FALSE"] {
    notes.keep(:not_in, answering(:not_in, rewrite))
    expect notes.solved == [:not_in]
  }
}

test "work that's set aside earns no tick" {
  var notes = Notebook()
  notes.keep(:not_in, Bench(:fixed(true), :fixed(false)))
  expect notes.solved == []
}

test "only the sandbox keeps a table of its own" {
  start = Topic.not_in.exercise().start
  other = Bench(start.original, :fixed(false), table: people)
  var notes = Notebook()
  for topic in [Topic.not_in, :sandbox] { notes.keep(topic, other) }
  expect notes.bench(:not_in) == start and notes.solved == [] and notes.bench(:sandbox) == other
  expect from_json(to_json(notes))?.damage == Damage { set_aside: [:not_in] }
}

// Its names and texts look like other parts of what's saved.
fn awkward_work() -> Bench {
  table = Table {
    definitions: [
      Definition { name: "solved", kind: :text },
      Definition { name: "tangle", kind: :whole, is_required: true, lowest: 0, highest: 120 },
      Definition { name: "sandbox", kind: :text },
    ],
  }

  texts = `'}', '{"', '\', 'tangle', 'solved', '["tangle', '"solved":["not_in"]'`
  filter = parser.parse("tangle > 1 OR sandbox IS NULL OR solved IN ({texts})", table)
  var work = Bench(filter, filter, table: table)
  work.apply_law(:flatten, [])
  work
}

// It has work in every exercise, and two ticks.
fn full_notebook() -> Notebook {
  var notes = Notebook()
  for topic in Topic.all {
    var work = copy topic.exercise().start
    work.set(:rewrite, parse("stock = {Int(topic)} OR price IS NULL"), is_typed: true)
    if topic == :not_in { work.set(:rewrite, parse("FALSE")) }
    if topic == :boundary { work.set(:rewrite, parse("price >= 10 AND rating <= 4")) }
    notes.keep(topic, if topic == :sandbox { awkward_work() } else { work })
  }

  notes
}

const scraps: List<Text> = [
  "", "0", "9999999999", "x", "null", `"`, `\`, ",", ":", "[", "]", `{`, `}`, `}]],`, `"tangle"`,
  `"solved"`, `"solved":[`, `["de_morgan",{}]`,
]

test "damage to one exercise's text costs no other its work, and none its tick" (seed: u32) {
  notes = full_notebook()
  expect notes.solved == [:boundary, :not_in]

  var rng = random.new(seed)
  topic = Topic.all[rng.below(Topic.all.size)]
  entry = json.encode_deep((topic, notes.bench(topic)))
  from = rng.below(entry.size)
  to = min(entry.size, from + [0, 1, 5, entry.size][rng.below(4)])
  damaged = concat([entry[..from], scraps[rng.below(scraps.size)], entry[to..]]).utf8_lossy()

  saved = to_json(notes)
  expect saved.contains(entry)
  found = from_json(saved.replace(entry, damaged)) else panic("all the work was lost")
  expect found.solved == notes.solved
  expect Topic.all.all(other => other == topic or found.bench(other) == notes.bench(other))
  expect found.damage.set_aside.all(other => other == topic)

  // Work never goes without a notice.
  if found.bench(topic) == topic.exercise().start { expect found.damage != Damage {} }
}

test "what's saved reads back, with no damage" {
  expect from_json(to_json(full_notebook())) == full_notebook()
}

test "a filter past the limit sets its exercise aside, wherever in the work it is" {
  (large, fits) = each(
    (json.encode_deep(parse("TRUE" + " OR TRUE".repeat(15))), true),
    (json.encode_deep(parse("TRUE" + " OR TRUE".repeat(16))), false),
    (json.encode_deep(parse("NOT ".repeat(7) + "TRUE")), true),
    (json.encode_deep(parse("NOT ".repeat(8) + "TRUE")), false),
    (`{"negation":`.repeat(100_000) + `{"fixed":true}` + `}`.repeat(100_000), false),
  )

  place = each("A", "B", "C")
  var work = `{"original":A,"earlier":[{"cause":"start","filter":B}],`
    + `"latest":{"cause":"by_hand","filter":C}}`
  for other in ["A", "B", "C"] {
    work = work.replace(other, if other == place { large } else { `{"fixed":false}` })
  }

  saved = `{"benches":[["sandbox",W]],"solved":["tangle"]}`.replace("W", work)
  found = from_json(saved) else panic("all the work was lost")
  expect found.solved == [:tangle]
  expect (found.bench(:sandbox) != Topic.sandbox.exercise().start) == fits
  expect found.damage.set_aside == if fits { [] } else { [:sandbox] }
}

test "work whose original has been spoiled is reported, though it can be read" {
  saved = to_json(full_notebook()).replace(`"greater",5000`, `"greater",5001`)
  expect from_json(saved)?.damage == Damage { set_aside: [:de_morgan] }
}

test "work is found in a damaged text that's been laid out and reordered by hand" {
  notes = full_notebook()
  benches = json.pretty(json.encode_deep(notes.benches)).replace("1500", "x")
  saved = `{ "solved" : [ "boundary", 7, "not_in" ], "benches" : B }`.replace("B", benches)
  found = from_json(saved) else panic("all the work was lost")
  expect found.solved == notes.solved and found.damage.set_aside == [:factoring]
  expect Topic.all.all(topic => topic == :factoring or found.bench(topic) == notes.bench(topic))
}

test "a name or a text in the sandbox isn't taken for an exercise or a tick" {
  var notes = Notebook()
  notes.keep(:sandbox, awkward_work())
  found = from_json(to_json(notes) + "x") else panic("all the work was lost")
  expect found.bench(:sandbox) == awkward_work() and found.solved == []
  expect found.damage == Damage { is_garbled: true }
}

test "a bad table, or one that a filter doesn't suit, sets just the sandbox aside" {
  (piece, replacement) = each(
    (`"lowest":0`, `"lowest":200`),
    (`"lowest":0`, `"lowest":-1000000000`),
    (`"lowest"`, `"lowst"`),
    (`"own_table"`, `"own_tale"`),
    (`"name":"tangle"`, `"name":"solved"`),
    (`"name":"tangle"`, `"name":"null"`),
    (`"name":"tangle"`, `"name":"Tangle"`),
    (`"kind":"whole"`, `"kind":"text"`),
    (`"kind":"text"`, `"kind":"whole"`),
    (`,{"name":"sandbox","kind":"text","is_required":false}`, ""),
    (`"tangle"]`, `"a text of 21 letters."]`),
  )

  notes = full_notebook()
  saved = to_json(notes)
  expect saved.contains(piece)
  found = from_json(saved.replace(piece, replacement)) else panic("all the work was lost")
  expect found.solved == notes.solved and found.damage.set_aside == [:sandbox]
  expect Topic.all.all(topic => topic == :sandbox or found.bench(topic) == notes.bench(topic))
}

// The page saved this before the sandbox had a table.
const older_save: Str = embed "golden/saved_before_tables.json"

test "work on the shop's table is read, and saved, just as it was before there were others" {
  found = from_json(older_save) else panic("all the work was lost")
  expect found.damage == Damage {} and found.bench(:sandbox).table() == shop
  expect to_json(found) == older_save
}
