// The free edits. Unlike the laws, these may change which rows pass.
import ./conditions { Condition, Operator }
import ./constants
import ./rows { Column }
import ./tables { Table }
import ./tree { find, replace_at }
import ./truth { Joiner }

pub type Edit =
  | replace(Condition)
  | add_test(Joiner)
  | wrap_in_not
  | wrap_in_not_true
  | unwrap
  | switch_joiner
  | move_up
  | move_down
  | delete

// Returns the whole filter, or none if the edit doesn't fit what's at that place.
pub fn Edit.apply(self, filter: Condition, place: [Size], table: Table) -> Condition? {
  node = try find(filter, place)
  match (self, node) {
    (:replace(other), _) => replace_at(filter, place, other)
    (:add_test(joiner), _) => add_test(filter, place, joiner, table)
    (:wrap_in_not, _) => replace_at(filter, place, :negation(node))
    (:wrap_in_not_true, _) => replace_at(filter, place, :not_true(node))
    (:unwrap, :negation(inner) | :not_true(inner)) => replace_at(filter, place, inner)
    (:switch_joiner, :group(joiner, parts)) =>
      replace_at(filter, place, :group(joiner.opposite(), parts))
    (:unwrap | :switch_joiner, _) => none
    (:move_up, _) => move_by(filter, place, -1)
    (:move_down, _) => move_by(filter, place, 1)
    (:delete, _) => delete(filter, place)
  }
}

fn parent_of(place: [Size]) -> [Size] { place[..place.size - 1] }

// The test joins the group at this place, or the one round it. Failing those, it starts a new one.
fn add_test(filter: Condition, place: [Size], joiner: Joiner, table: Table) -> Condition? {
  node = try find(filter, place)
  if node is :group(own, parts) and own == joiner {
    return replace_at(filter, place, :group(joiner, parts + [starting_test(:first, table)]))
  }

  if not place.is_empty()
      and find(filter, parent_of(place)) is some(:group(outer, _))
      and outer == joiner {
    return add_test(filter, parent_of(place), joiner, table)
  }

  replace_at(filter, place, :group(joiner, [node, starting_test(:first, table)]))
}

fn move_by(filter: Condition, place: [Size], distance: Int) -> Condition? {
  from = try place.last()
  :group(joiner, parts) = try find(filter, parent_of(place)) else return none
  if not (0 <= from + distance < parts.size) { return none }

  var moved = parts
  moved.swap(from, from + distance)
  replace_at(filter, parent_of(place), :group(joiner, moved))
}

// A NOT goes with what it negates. Deleting everything leaves TRUE, which is no filter at all.
fn delete(filter: Condition, place: [Size]) -> Condition? {
  index = place.last() else return Condition.fixed(true)
  parent = parent_of(place)
  :group(joiner, parts) = try find(filter, parent) else return delete(filter, parent)
  replace_at(filter, parent, Condition.joining(joiner, parts[..index] + parts[index + 1..]))
}

// The same test of another column. It keeps its comparison and its constant if they suit that one.
pub fn with_column(test: Condition, column: Column, table: Table) -> Condition {
  if test is :null_test(_, is_null) { return :null_test(column, is_null) }
  before = test.comparison() else return starting_test(column, table)

  definition = table.get(column)
  operator = if before.operator.suits(definition.kind) { before.operator } else { Operator.equal }
  written = table.get(before.column).kind.write(before.constant)
  constant = constants.parse(written, definition) catch _ { some(definition.typical()) }
  Condition.comparing(column, operator, constant)
}

fn starting_test(column: Column, table: Table) -> Condition {
  definition = table.get(column)
  operator: Operator = if definition.kind == :text { :equal } else { :greater }
  Condition.comparing(column, operator, definition.typical())
}
