// Finding and replacing the parts of a condition.
import ./conditions { Condition }
import ./shape { constants_in, has_negation, is_no_deeper_than, tests_in }

// Which part to take at each level, from the top. The whole condition's place is empty.
pub type Place = List<Size>

// These keep a tree readable, and its check quick.
pub const max_tests = 16
pub const max_levels = 8

pub fn parts_of(condition: Condition) -> List<Condition> {
  match condition {
    :negation(inner) | :not_true(inner) => [inner]
    :group(_, parts) => parts
    else => []
  }
}

pub fn with_part(condition: Condition, index: Size, part: Condition) -> Condition {
  require index < parts_of(condition).size

  match condition {
    :negation(_) => :negation(part)
    :not_true(_) => :not_true(part)
    :group(joiner, parts) => {
      var changed = parts
      changed[index] = part
      :group(joiner, changed)
    }
    else => panic("a test has no parts")
  }
}

pub fn find(condition: Condition, place: [Size]) -> Condition? {
  [index, ..] = place else return condition
  find(try parts_of(condition).get(index), place[1..])
}

// It's none if there's nothing at that place.
pub fn replace_at(condition: Condition, place: [Size], take replacement: Condition) -> Condition? {
  [index, ..] = place else return replacement
  part = try replace_at(try parts_of(condition).get(index), place[1..], replacement)
  with_part(condition, index, part)
}

// The condition and everything in it, each before its own parts.
pub fn nodes(condition: Condition) -> List<Condition> {
  claim result.count(is_test) == tests_in(condition)
  claim result.count(node => node.is_comparison()) == constants_in(condition)
  claim result.any(node => node is :negation(_) | :not_true(_)) == has_negation(condition)

  parts = parts_of(condition)
  var found: List<Condition> = [condition]
  for at, part in parts {
    invariant found.count(is_test) == Int(is_test(condition)) + parts[..at].sum(it => tests_in(it))
    invariant found.count(node => node.is_comparison())
      == Int(condition.is_comparison()) + parts[..at].sum(it => constants_in(it))
    invariant found.any(node => node is :negation(_) | :not_true(_))
      == (condition is :negation(_) | :not_true(_) or any it in parts[..at] { has_negation(it) })

    found.append(nodes(part))
  }

  found
}

// A test is a leaf of the tree: a comparison, an IS NULL, or a plain TRUE or FALSE.
pub fn is_test(condition: Condition) -> Bool {
  condition.is_comparison() or condition is :null_test(_, _) | :fixed(_)
}

pub fn test_count(condition: Condition) -> Size {
  claim result == tests_in(condition)

  nodes(condition).count(is_test)
}

pub fn levels(condition: Condition) -> Int {
  claim every limit: Int { (result <= limit) == is_no_deeper_than(condition, limit) }

  parts = parts_of(condition)
  var deepest = 0
  for at, part in parts {
    invariant every limit: Int {
      (deepest <= limit)
        == (limit >= 0 and every it in parts[..at] { is_no_deeper_than(it, limit) })
    }

    deepest = max(deepest, levels(part))
  }

  1 + deepest
}

pub fn fits(condition: Condition) -> Bool {
  // The numbers are README.md's, so that a slip in the constants can't move them.
  claim result == (tests_in(condition) <= 16 and is_no_deeper_than(condition, 8))

  test_count(condition) <= max_tests and levels(condition) <= max_levels
}
