// The built-in rewrites: applying one anywhere in a filter, and choosing which to offer.
import ./combining
import ./conditions { Condition }
import ./grouping
import ./meaning { means_the_same }
import ./negation
import ./rows { Column, Row }
import ./tree { parts_of, with_part }
import ./truth { Joiner }

pub type Law =
  | push_not
  | push_every_not
  | pull_not
  | spell_out
  | flatten
  | fold_fixed
  | absorb(index: Size)
  | factor(shared: Condition)
  | distribute(index: Size)
  | combine(Column)

// Returns the whole filter, or none if the law doesn't fit what's at that place.
pub fn Law.apply(self, filter: Condition, place: [Size]) -> Condition? {
  claim if result is some(after) { means_the_same(after, filter) }

  // No row that passed is dropped, and none that was dropped gets through.
  claim if result is some(after) {
    every row: Row { after.passes(row) == filter.passes(row) }
  }

  claim if result is not none { tree.find(filter, place) is not none }

  [index, ..] = place else return @apply_at_top(filter)
  part = try @apply(try parts_of(filter).get(index), place[1..])
  with_part(filter, index, part)
}

fn Law.apply_at_top(self, condition: Condition) -> Condition? {
  match self {
    :push_not => negation.push_not(condition)
    :push_every_not => negation.push_every_not(condition)
    :pull_not => negation.pull_not(condition)
    :spell_out => negation.spell_out(condition)
    :flatten => grouping.flatten(condition)
    :fold_fixed => grouping.fold_fixed(condition)
    :absorb(index) => grouping.absorb(condition, index)
    :factor(shared) => grouping.factor(condition, shared)
    :distribute(index) => grouping.distribute(condition, index)
    :combine(column) => combining.combine(condition, column)
  }
}

pub data Offer { law: Law, outcome: Condition }

// The laws that would change this condition. Of several with one outcome, only the first is
// offered.
pub fn offers(condition: Condition) -> List<Offer> {
  // What the menu previews under "Safe rewrites" is safe, and isn't what's there already.
  claim every offer in result { is_safe_change(condition, offer.outcome) }

  var found = List<Offer>()
  for law in candidates(condition) {
    outcome = law.apply(condition, []) else continue
    if outcome == condition or found.any(offer => offer.outcome == outcome) { continue }
    found.push(Offer { law, outcome })
  }

  found
}

spec fn is_safe_change(before: Condition, after: Condition) -> Bool {
  after != before and means_the_same(after, before)
}

// Those that simplify come first. Combining is the last of them, so that it gives way to any other
// with its outcome.
fn candidates(condition: Condition) -> List<Law> {
  :group(joiner, parts) = condition else return [:push_not, :spell_out, :push_every_not]

  var laws: List<Law> = [:flatten, :fold_fixed]
  for index in reverse 0..parts.size { laws.push(:absorb(index)) }
  for shared in shared_terms(parts, joiner.opposite()) { laws.push(:factor(shared)) }
  for column in Column.all { laws.push(:combine(column)) }
  laws.push(:push_every_not)
  for index in 0..parts.size { laws.push(:distribute(index)) }
  laws.push(:pull_not)
  laws
}

// The terms that are in more than one of the groups among these parts.
fn shared_terms(parts: [Condition], joiner: Joiner) -> List<Condition> {
  groups = parts.map(part => grouping.terms(part, joiner)).filter(terms => terms.size > 1)
  groups.flat_map(terms => terms.filter(term => groups.count(other => other.has(term)) > 1))
}
