// What an exercise asks of a rewrite, besides passing the same rows.
import ./conditions { Condition }
import ./shape { constants_in, has_negation, tests_in }
import ./tree

pub type Goal = no_negations | most_tests(Int) | most_constants(Int)

pub fn Goal.is_met_by(self, rewrite: Condition) -> Bool {
  claim if self is :no_negations { result == not has_negation(rewrite) }
  claim if self is :most_tests(limit) { result == (tests_in(rewrite) <= limit) }
  claim if self is :most_constants(limit) { result == (constants_in(rewrite) <= limit) }

  nodes = tree.nodes(rewrite)
  match self {
    :no_negations => not nodes.any(node => node is :negation(_) | :not_true(_))
    :most_tests(limit) => tree.test_count(rewrite) <= limit
    :most_constants(limit) => nodes.count(node => node.is_comparison()) <= limit
  }
}

pub fn Goal.label(self) -> Text {
  match self {
    :no_negations => "No NOT (…) or IS NOT TRUE"
    :most_tests(limit) => "At most {limit.with_noun("test", "tests")}"
    :most_constants(0) => "No comparison with a constant"
    :most_constants(limit) => "At most {limit.with_noun("constant", "constants")}"
  }
}
