// Finding and replacing the parts of a condition.
import ./conditions { Condition }

// Which part to take at each level, from the top. The whole condition's place is empty.
pub type Place = List<Size>

// These keep a tree readable, and its check quick.
pub const max_tests = 16
pub const max_levels = 8

pub fn parts_of(condition: Condition) -> List<Condition> {
  match condition {
    :negation(inner) | :not_true(inner) => [inner]
    :group(_, parts) => parts
    else => []
  }
}

pub fn with_part(condition: Condition, index: Size, part: Condition) -> Condition {
  require index < parts_of(condition).size

  match condition {
    :negation(_) => :negation(part)
    :not_true(_) => :not_true(part)
    :group(joiner, parts) => {
      var changed = parts
      changed[index] = part
      :group(joiner, changed)
    }
    else => panic("a test has no parts")
  }
}

pub fn find(condition: Condition, place: [Size]) -> Condition? {
  [index, ..] = place else return condition
  find(try parts_of(condition).get(index), place[1..])
}

// It's none if there's nothing at that place.
pub fn replace_at(condition: Condition, place: [Size], take replacement: Condition) -> Condition? {
  [index, ..] = place else return replacement
  part = try replace_at(try parts_of(condition).get(index), place[1..], replacement)
  with_part(condition, index, part)
}

// The condition and everything in it, each before its own parts.
pub fn nodes(condition: Condition) -> List<Condition> {
  [condition] + parts_of(condition).flat_map(nodes)
}

// A test is a leaf of the tree: a comparison, an IS NULL, or a plain TRUE or FALSE.
pub fn is_test(condition: Condition) -> Bool {
  condition is :fixed(_) | :compare(_, _, _) | :null_test(_, _)
}

pub fn test_count(condition: Condition) -> Size { nodes(condition).count(is_test) }

pub fn levels(condition: Condition) -> Int { 1 + (parts_of(condition).map(levels).max() else 0) }

pub fn fits(condition: Condition) -> Bool {
  test_count(condition) <= max_tests and levels(condition) <= max_levels
}
