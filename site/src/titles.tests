import ./bench { Bench }
import ./drafts { Draft, drafts_of, sources_in, table_from }
import ./helpers { change_to, people, random_condition }
import ./parser { parse }

test "a step's title is renamed with its filter, and the steps are otherwise as they were" {
  start = parse("(name = 'age' AND age > 1) OR (name = 'age' AND age > 1 AND TRUE)", people)
  var work = Bench(start, start, table: people)
  work.apply_law(:factor(parse("name = 'age'", people)), [])
  work.apply_law(:distribute(1), [])
  work.set(:rewrite, parse("age > 1 OR age > 1", people), is_typed: true)
  work.apply_law(:absorb(1), [])

  drafts = [Draft { was: "name", name: "a", kind: :text }, Draft { was: "age", name: "b" }]
  renamed = work.with_table(table_from(drafts), sources_in(people, drafts)) else panic("it fits")
  expect renamed.steps().map(step => step.cause) == [
    :start,
    :titled("Factor out a = 'age'"),
    :titled("Distribute over (b > 1 OR (b > 1 AND TRUE))"),
    :titled("Typed SQL"),
    :titled("Drop the redundant b > 1"),
  ]

  expect renamed.with_table(people, [:first, :second, none, none]) == work
}

test "a combining step's title follows its column, though another takes the old name and place" {
  start = parse("age > 1 AND age > 2", people)
  var work = Bench(start, start, table: people)
  work.apply_law(:combine(:second), [])

  drafts = [Draft { was: "age", name: "years" }, Draft { was: "weight", name: "age" }]
  renamed = work.with_table(table_from(drafts), sources_in(people, drafts)) else panic("it fits")
  expect renamed.latest.cause == :titled("Combine the tests of years")
}

test "a title that an older page failed to rename doesn't cost the work" {
  stale = Cause.titled("Combine the tests of gone")
  expect stale.converted(change_to(drafts_of(people))) == stale
}

// A new law is tried here as soon as it's offered.
test "every offer's title is renamed to what it would have been under the new names" (seed: u32) {
  change = change_to(drafts_of(people).map(draft => Draft { ..draft, name: "new_{draft.name}" }))
  for node in tree.nodes(random_condition(seed, table: people)) {
    for offer in laws.offers(node) {
      saved = Cause.titled(law_title(offer.law, node, people))
      expect saved.converted(change) == :titled(law_title(offer.law, node, change.after))
    }
  }
}
