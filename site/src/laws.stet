// The built-in rewrites: applying one anywhere in a filter, and choosing which to offer.
import ./combining
import ./conditions { Condition }
import ./conversion { TableChange }
import ./grouping
import ./meaning { means_the_same }
import ./negation
import ./parser
import ./rows { Column, Row }
import ./sql
import ./tables { Table }
import ./tree { parts_of, with_part }
import ./truth { Joiner }

pub type Law =
  | push_not
  | push_every_not
  | pull_not
  | spell_out
  | flatten
  | fold_fixed
  | absorb(index: Size)
  | factor(shared: Condition)
  | distribute(index: Size)
  | combine(Column)

// Returns the whole filter, or none if the law doesn't fit what's at that place.
pub fn Law.apply(self, filter: Condition, place: [Size]) -> Condition? {
  claim if result is some(after) { means_the_same(after, filter) }

  // No row that passed is dropped, and none that was dropped gets through.
  claim if result is some(after) {
    every row: Row { after.passes(row) == filter.passes(row) }
  }

  claim if result is not none { tree.find(filter, place) is not none }

  [index, ..] = place else return @apply_at_top(filter)
  part = try @apply(try parts_of(filter).get(index), place[1..])
  with_part(filter, index, part)
}

fn Law.apply_at_top(self, condition: Condition) -> Condition? {
  match self {
    :push_not => negation.push_not(condition)
    :push_every_not => negation.push_every_not(condition)
    :pull_not => negation.pull_not(condition)
    :spell_out => negation.spell_out(condition)
    :flatten => grouping.flatten(condition)
    :fold_fixed => grouping.fold_fixed(condition)
    :absorb(index) => grouping.absorb(condition, index)
    :factor(shared) => grouping.factor(condition, shared)
    :distribute(index) => grouping.distribute(condition, index)
    :combine(column) => combining.combine(condition, column)
  }
}

const absorb_words = "Drop the redundant "
const factor_words = "Factor out "
const distribute_words = "Distribute over "
const combine_words = "Combine the tests of "

// What a law is called when it's applied to this condition.
pub fn Law.title(self, condition: Condition, table: Table) -> Text {
  match self {
    :push_not => match condition {
      :negation(:negation(_)) => "Cancel the double NOT"
      :negation(:group(_, _)) => "Push NOT inward (De Morgan)"
      else => "Push NOT into the test"
    }
    :push_every_not => "Push every NOT all the way in"
    :pull_not => "Pull a NOT outward (De Morgan)"
    :spell_out => "Push IS NOT TRUE inward"
    :flatten => "Merge the nested groups"
    :fold_fixed => "Simplify TRUE and FALSE"
    :absorb(index) => absorb_words + sql.write_part(parts_of(condition)[index], table)
    :factor(shared) => factor_words + sql.write_part(shared, table)
    :distribute(index) => distribute_words + sql.write_part(parts_of(condition)[index], table)
    :combine(column) => combine_words + table.get(column).name
  }
}

// A title is saved as text, so the part that it quotes is read back to be written for a new table.
pub fn converted_title(title: Str, change: TableChange) -> Text? {
  if title.strip_prefix(combine_words) is some(name) {
    // An older page in another tab may have renamed the column, and left this title as it was.
    column = change.before.find(name) else return title
    return combine_words + change.after.get(try change.destination(column)).name
  }

  for words in [absorb_words, factor_words, distribute_words] {
    quoted = title.strip_prefix(words) else continue
    part = parser.parse(quoted, change.before) catch _ { return none }
    return words + sql.write_part(try change.convert(part), change.after)
  }

  title
}

pub data Offer { law: Law, title: Text, outcome: Condition }

// The laws that would change this condition. Of several with one outcome, only the first is
// offered.
pub fn offers(condition: Condition, table: Table) -> List<Offer> {
  // What the menu previews under "Safe rewrites" is safe, and isn't what's there already.
  claim every offer in result { is_safe_change(condition, offer.outcome) }

  var found = List<Offer>()
  for law in candidates(condition) {
    outcome = law.apply(condition, []) else continue
    if outcome == condition or found.any(offer => offer.outcome == outcome) { continue }
    found.push(Offer { law, title: law.title(condition, table), outcome })
  }

  found
}

spec fn is_safe_change(before: Condition, after: Condition) -> Bool {
  after != before and means_the_same(after, before)
}

// Those that simplify come first. Combining is the last of them, so that it gives way to any other
// with its outcome.
fn candidates(condition: Condition) -> List<Law> {
  :group(joiner, parts) = condition else return [:push_not, :spell_out, :push_every_not]

  var laws: List<Law> = [:flatten, :fold_fixed]
  for index in reverse 0..parts.size { laws.push(:absorb(index)) }
  for shared in shared_terms(parts, joiner.opposite()) { laws.push(:factor(shared)) }
  for column in Column.all { laws.push(:combine(column)) }
  laws.push(:push_every_not)
  for index in 0..parts.size { laws.push(:distribute(index)) }
  laws.push(:pull_not)
  laws
}

// The terms that are in more than one of the groups among these parts.
fn shared_terms(parts: [Condition], joiner: Joiner) -> List<Condition> {
  groups = parts.map(part => grouping.terms(part, joiner)).filter(terms => terms.size > 1)
  groups.flat_map(terms => terms.filter(term => groups.count(other => other.has(term)) > 1))
}
