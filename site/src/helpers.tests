// The shop's table and random conditions, for the tests.
import random
import ./conditions { Condition, Operator }
import ./constants { Constant, Number }
import ./conversion { TableChange }
import ./drafts { Draft, sources_in, table_from }
import ./parser
import ./rows { Column, Row, Value }
import ./sql
import ./tables { Definition, Table, is_range, shop }
import ./truth { Joiner }

pub const price = Column.first
pub const rating = Column.second
pub const stock = Column.third

// It has a column of each kind.
pub const people = Table {
  definitions: [
    Definition { name: "name", kind: :text },
    Definition { name: "age", kind: :whole },
    Definition { name: "weight", kind: :one_decimal },
    Definition { name: "salary", kind: :two_decimals },
  ],
}

// The same columns, with random rules. A range's ends fall on, between and beyond the constants.
pub fn random_table(seed: u32) -> Table {
  var rng = random.new(seed), definitions = List<Definition>()
  for plain in people.definitions[..1 + rng.below(4)] {
    ends: List<Number?> = [none, none, -2, -1, 0, 1, 2, 3, 5, 6]
    (a, b) = (ends[rng.below(ends.size)], ends[rng.below(ends.size)])
    (lowest, highest) = if is_range(a, b) { (a, b) } else { (b, a) }
    unranged = Definition { ..plain, is_required: rng.below(3) == 0 }
    definitions.push(
      if plain.kind == :text { unranged } else { Definition { ..unranged, lowest, highest } }
    )
  }

  Table { definitions }
}

// The change that Edit table makes to `people`, if its fields hold these drafts.
pub fn change_to(drafts: [Draft]) -> TableChange {
  TableChange { before: people, after: table_from(drafts), sources: sources_in(people, drafts) }
}

pub fn parse(text: Str) -> Condition { parser.parse(text, shop) }

pub fn written(condition: Condition) -> Text { sql.write(condition, shop) }

pub fn shop_row(first: Int?, second: Int?, third: Int?) -> Row {
  Row { ..shop.typical_row(), first: number(first), second: number(second), third: number(third) }
}

pub fn number(steps: Int?) -> Value? { steps.map(it => Value.number(it)) }

const numbers: List<Number?> = [none, -1, 0, 0, 2, 2, 5]

// These might be taken for NULL, for SQL, for a part of a link or for the text that isn't named.
const texts: List<Constant?> = [
  none, :text(""), :text("NULL"), :text("other"), :text("O'Neil') -- é"), :text("&rewrite=(TRUE)"),
]

// It draws on a few tests, so that its parts often repeat.
pub fn random_condition(seed: u32, table: Table = shop) -> Condition {
  var rng = random.new(seed)
  var pool = List<Condition>()
  for _ in 0..4 { pool.push(random_test(edit rng, table)) }

  random_tree(edit rng, pool, 3)
}

fn random_tree(edit rng: random.Rng, pool: [Condition], depth: Int) -> Condition {
  match if depth == 0 { 0 } else { rng.below(8) } {
    0 | 1 => pool[rng.below(pool.size)]
    2 => :negation(random_tree(edit rng, pool, depth - 1))
    3 => :not_true(random_tree(edit rng, pool, depth - 1))
    else => {
      var parts = List<Condition>()
      for _ in 0..2 + rng.below(2) { parts.push(random_tree(edit rng, pool, depth - 1)) }
      :group(Joiner.all[rng.below(2)], parts)
    }
  }
}

fn random_test(edit rng: random.Rng, table: Table) -> Condition {
  column = table.columns()[rng.below(table.definitions.size)]
  match rng.below(10) {
    0 => :fixed(rng.below(2) == 0)
    1 | 2 => :null_test(column, rng.below(2) == 0)
    _ if table.get(column).kind == :text =>
      Condition.comparing(column, Operator.all[rng.below(2)], texts[rng.below(texts.size)])
    else => :compare(column, Operator.all[rng.below(6)], numbers[rng.below(numbers.size)])
  }
}

// Every row whose values are missing, or anywhere from just below those constants to just above.
pub fn nearby_rows() -> List<Row> {
  values: List<Int?> = [none, -2, -1, 0, 1, 2, 3, 4, 5, 6]
  values.flat_map(a => values.flat_map(b => values.map(c => shop_row(a, b, c))))
}
