import ./drafts { Draft, drafts_of }
import ./helpers { change_to, people, random_condition }
import ./parser { parse }
import ./sql

fn converted(text: Str, drafts: [Draft]) -> Text? {
  change = change_to(drafts)
  change.convert(parse(text, people)).map(filter => sql.write(filter, change.after))
}

fn with_kind(text: Str, kind: Kind) -> Text? {
  converted(text, drafts_of(people).map(draft => Draft { ..draft, kind }))
}

test with_kind {
  "age > -3", :two_decimals              => "age > -3"
  "salary > 3.1", :one_decimal           => "salary > 3.1"
  "salary > -3.15", :one_decimal         => none
  "weight = 3.1", :whole                 => none
  "age = 9999999", :two_decimals         => "age = 9999999"
  "age = 10000000", :two_decimals        => none
  "age = 3", :text                       => none
  "name = '3'", :whole                   => none
  "age > NULL", :text                    => none
  "age <> NULL OR age IS NULL", :text    => "age <> NULL OR age IS NULL"
  "name = NULL AND name IS NULL", :whole => "name = NULL AND name IS NULL"
}

test "a column is followed through a new name and a new place, and a text isn't renamed" {
  drafts = [Draft { was: "age", name: "name" }, Draft { was: "name", name: "age", kind: :text }]
  expect converted("name = 'name' AND age > 1", drafts) == "age = 'name' AND name > 1"
  expect converted("age > 1 OR NOT salary IS NULL", drafts) is none
}

test "a removed column's tests go to a new column of its name, but never to a renamed one" {
  expect converted("age > 1", [Draft { name: "AGE" }]) == "age > 1"
  expect converted("age > 1", [Draft { was: "salary", name: "age" }]) is none
  expect converted("age > 1", [Draft { name: "age" }, Draft { was: "age", name: "years" }])
    == "years > 1"
}

test "a filter can be converted just when its SQL can be typed for the new table, and reads alike" (
  seed: u32,
  kinds: [Kind?; 4],
) {
  var drafts = List<Draft>()
  for at, draft in reverse drafts_of(people) {
    if kinds[at] is some(kind) { drafts.push(Draft { ..draft, kind }) }
  }

  if drafts.is_empty() { return }
  (change, filter) = (change_to(drafts), random_condition(seed, table: people))
  typed = parse(sql.write(filter, people), change.after) catch _ {
    expect change.convert(filter) is none
    return
  }

  expect change.convert(filter) == typed and is_written_for(typed, change.after)
}
