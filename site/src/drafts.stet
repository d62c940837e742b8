// A table as it stands in the fields of Edit table, and the reasons that it may be refused for.
import ./constants { Kind, Number }
import ./rows { Column }
import ./tables { Definition, Name, Table, is_range, keywords, longest_name, max_columns }

// One column's fields. `was` is the name that it had, unless it's new. A blank end is left open.
pub data Draft {
  was: Text? = none,
  name: Text = "",
  kind: Kind = :whole,
  is_required: Bool = false,
  lowest: Text = "",
  highest: Text = "",
}

pub data BadTable { reason: Text }

pub const count_advice = "A table has from 1 to {max_columns} columns."

pub fn drafts_of(table: Table) -> List<Draft> {
  table.definitions.map(it => Draft {
    was: it.name,
    name: it.name,
    kind: it.kind,
    is_required: it.is_required,
    lowest: it.lowest.map(steps => it.kind.write_number(steps)) else "",
    highest: it.highest.map(steps => it.kind.write_number(steps)) else "",
  })
}

pub fn table_from(drafts: [Draft]) -> Table fails BadTable {
  if not (1 <= drafts.size <= max_columns) { fail BadTable { reason: count_advice } }

  var definitions = List<Definition>()
  for draft in drafts {
    definition = draft.definition()
    if definitions.any(other => other.name == definition.name) {
      fail BadTable { reason: "Two columns are called {definition.name}." }
    }

    definitions.push(definition)
  }

  Table { definitions }
}

// Which column of the table each draft was. A new one that has a removed one's name takes its
// place.
pub fn sources_in(table: Table, drafts: [Draft]) -> List<Column?> {
  drafts.map(draft => {
    if draft.was is some(name) { return table.find(name) }

    name = draft.name_as_read()
    if drafts.any(other => other.was == name) { none } else { table.find(name) }
  })
}

fn Draft.definition(self) -> Definition fails BadTable {
  name = Name.of(@name_as_read()) else fail BadTable { reason: name_advice(@name_as_read()) }
  unranged = Definition { name, kind: @kind, is_required: @is_required }
  if @kind == :text { return unranged }

  lowest = read_end(@lowest.trim(), "lowest", unranged)
  highest = read_end(@highest.trim(), "highest", unranged)
  if not is_range(lowest, highest) {
    fail BadTable { reason: "The lowest value of {name} is above its highest." }
  }

  Definition { ..unranged, lowest, highest }
}

fn Draft.name_as_read(self) -> Text { @name.trim().lower_ascii() }

fn name_advice(refused: Str) -> Text {
  if refused.is_empty() { return "Each column needs a name." }
  if keywords.has(refused) {
    return "“{refused}” can't be a name, since it's a word of SQL."
  }

  "“{refused}” can't be a name. Start with a letter, and use up to {longest_name} of a to z, "
    + "0 to 9 and _."
}

fn read_end(typed: Str, which: Str, column: Definition) -> Number? fails BadTable {
  if typed.is_empty() { return none }

  end = column.kind.parse_number(typed)
  if end is none {
    allowed = column.kind.numbers_in_words()
    fail BadTable { reason: "The {which} value of {column.name} has to be blank, or {allowed}." }
  }

  end
}
