// Writes a filter for a changed table, so that it says just what it said.
import ./conditions { Condition }
import ./constants { Kind, Number }
import ./meaning { comes_out }
import ./rows { Column, Row, Value }
import ./shape { is_no_deeper_than, tests_in }
import ./tables { Table }

part lemmas/conversion

// `sources` has an item for each column of `after`: the column of `before` that it was, if any. So
// two columns can never become one.
pub data TableChange { before: Table, after: Table, sources: List<Column?> }

pub fn TableChange.destination(self, column: Column) -> Column? {
  claim if result is some(to) {
    @moves(column, to)
  } else {
    every to: Column { not @moves(column, to) }
  }

  @after.columns().first_where(it => @sources.get(Int(it)) == some(some(column)))
}

// It's none if the filter can't be written for the new table.
pub fn TableChange.convert(self, condition: Condition) -> Condition? {
  claim if result is some(after) { @restates(condition, after) }
  claim (result is not none) == @can_restate(condition)
  claim if result is some(after) {
    tests_in(after) == tests_in(condition) and every levels: Int {
      is_no_deeper_than(after, levels) == is_no_deeper_than(condition, levels)
    }
  }

  match condition {
    :fixed(_) => condition
    :compare(column, operator, constant) => {
      moved = try @destination(column)
      (from, to) = (@before.get(column).kind, @after.get(moved).kind)
      if not operator.suits(to) { return none }

      steps = constant else return Condition.compare(moved, operator, none)
      Condition.compare(moved, operator, try rescale(steps, from, to))
    }
    :text_test(column, is_equal, text) => {
      moved = try @destination(column)
      if @after.get(moved).kind != :text { return none }
      Condition.text_test(moved, is_equal, text)
    }
    :null_test(column, is_null) => Condition.null_test(try @destination(column), is_null)
    :negation(inner) => Condition.negation(try @convert(inner))
    :not_true(inner) => Condition.not_true(try @convert(inner))
    :group(joiner, parts) => {
      var converted = List<Condition>()
      for part in parts { converted.push(try @convert(part)) }
      Condition.group(joiner, converted)
    }
  }
}

// The same number in another kind's steps, if that kind can hold it exactly.
fn rescale(steps: Number, from: Kind, to: Kind) -> Number? {
  if from == :text or to == :text { return none }

  scaled = steps * to.one
  if scaled % from.one != 0 { return none }
  Number.of(scaled / from.one)
}

// Whether the filter tests only this table's columns, each in a way that suits its kind.
pub fn is_written_for(condition: Condition, table: Table) -> Bool {
  unchanged = TableChange {
    before: table,
    after: table,
    sources: table.columns().map(it => some(it)),
  }

  unchanged.convert(condition) is not none
}
