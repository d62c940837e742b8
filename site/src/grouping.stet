// The rewrites that reshape a group. Each gives none for a condition that it doesn't fit. The
// examples show just one of AND and OR, but each rewrite also works with the two exchanged.
import ./conditions { Condition }
import ./meaning { comes_out, means_the_same }
import ./tree { with_part }
import ./truth { Joiner }
import ./rows { Row }

// The parts of a group that has this joiner. Anything else counts as a group of one.
pub fn terms(condition: Condition, joiner: Joiner) -> List<Condition> {
  if condition is :group(own, parts) and own == joiner { parts } else { [condition] }
}

// A OR (B OR C) becomes A OR B OR C.
pub fn flatten(condition: Condition) -> Condition? {
  claim if result is some(after) { means_the_same(after, condition) }

  :group(joiner, parts) = condition else return none
  Condition.joining(joiner, parts.flat_map(part => terms(part, joiner)))
}

// A OR TRUE becomes TRUE, and A OR FALSE becomes A.
pub fn fold_fixed(condition: Condition) -> Condition? {
  claim if result is some(after) { means_the_same(after, condition) }

  :group(joiner, parts) = condition else return none
  decider = Condition.fixed(joiner == :any_of)
  if parts.has(decider) { return decider }
  Condition.joining(joiner, parts.filter(part => part is not :fixed(_)))
}

// A OR (A AND B) becomes A, and so does A OR A. The index is that of the part to drop.
pub fn absorb(condition: Condition, index: Size) -> Condition? {
  claim if result is some(after) { means_the_same(after, condition) }

  // A part that's repeated can always be dropped, whatever it holds.
  claim if condition is :group(_, parts) and index < parts.size {
    every other in 0..parts.size {
      if other != index and parts[other] == parts[index] { result is not none }
    }
  }

  :group(joiner, parts) = condition else return none
  dropped = terms(try parts.get(index), joiner.opposite())
  others = parts[..index] + parts[index + 1..]
  if not others.any(other => other == parts[index] or dropped.has(other)) { return none }
  Condition.joining(joiner, others)
}

// (A AND B) OR (A AND C) OR D becomes (A AND (B OR C)) OR D, where A is `shared`.
pub fn factor(condition: Condition, shared: Condition) -> Condition? {
  claim if result is some(after) { means_the_same(after, condition) }

  :group(outer, parts) = condition else return none
  inner = outer.opposite()
  sharing = parts.filter(part => terms(part, inner).has(shared))
  others = parts.filter(part => not terms(part, inner).has(shared))
  if sharing.size < 2 { return none }

  Condition.joining(outer, [factor_all(outer, sharing, shared)] + others)
}

fn factor_all(outer: Joiner, parts: [Condition], shared: Condition) -> Condition {
  proved require every part in parts { has_term(part, outer.opposite(), shared) }
  claim every row: Row {
    every answer: Bool {
      comes_out(result, row, answer) == joined(outer, parts, row, answer)
    }
  }

  inner = outer.opposite()
  rests = parts.map(part => without_term(part, inner, shared))
  :group(inner, [shared, Condition.joining(outer, rests)])
}

fn without_term(condition: Condition, joiner: Joiner, term: Condition) -> Condition {
  claim if has_term(condition, joiner, term) {
    every row: Row {
      every answer: Bool {
        comes_out(condition, row, answer) == joined(joiner, [term, result], row, answer)
      }
    }
  }

  Condition.joining(joiner, terms(condition, joiner).filter(other => other != term))
}

spec fn has_term(condition: Condition, joiner: Joiner, term: Condition) -> Bool {
  if condition is :group(own, parts) and own == joiner {
    parts.has(term)
  } else {
    condition == term
  }
}

// Whether a group of these parts would have this answer.
pub spec fn joined(joiner: Joiner, parts: [Condition], row: Row, answer: Bool) -> Bool {
  if (joiner == :all_of) == answer {
    every part in parts { comes_out(part, row, answer) }
  } else {
    any part in parts { comes_out(part, row, answer) }
  }
}

// A AND (B OR C) becomes (A AND B) OR (A AND C). The index is that of the group to open.
pub fn distribute(condition: Condition, index: Size) -> Condition? {
  claim if result is some(after) { means_the_same(after, condition) }

  :group(outer, parts) = condition else return none
  :group(inner, choices) = try parts.get(index) else return none
  if inner == outer { return none }
  Condition.group(inner, choices.map(choice => with_part(condition, index, choice)))
}
