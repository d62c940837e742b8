// What each step is called, and how its title follows a change to the table. A safe rewrite has the
// same title in the menus.
import json { Json }
import ./conditions { Condition }
import ./conversion { TableChange }
import ./laws { Law }
import ./parser
import ./rows { Column }
import ./sql
import ./tables { Table }
import ./tree { parts_of }

// A law's step has the law's title, and a typed one has "Typed SQL". Both are saved as "law", since
// an older page that's still open in a tab would drop all the work if it met a case that's new.
pub type Cause = start | by_hand | titled(title: Text)
pub Cause is Json { titled as "law" }

pub const typed_sql = Cause.titled("Typed SQL")

pub fn Cause.title(self) -> Text {
  match self {
    :start => "Start"
    :by_hand => "Edited freely"
    :titled(title) => title
  }
}

// The words that come before a part of a filter, or a column's name. Saved titles are read back by
// these words, so no other title may start with them, and a reworded one is no longer renamed.
table PartPhrase | words: Str {
  absorb         | "Drop the redundant "
  factor         | "Factor out "
  distribute     | "Distribute over "
}

table ColumnPhrase | words: Str {
  combine          | "Combine the tests of "
}

type Title = plain(Text) | of_part(PartPhrase, Condition) | of_column(ColumnPhrase, Column)

// This isn't given the table. So a new law's title can name a column only through a phrase above,
// and renaming knows all of those.
fn Title.of_law(law: Law, condition: Condition) -> Title {
  match law {
    :push_not => match condition {
      :negation(:negation(_)) => :plain("Cancel the double NOT")
      :negation(:group(_, _)) => :plain("Push NOT inward (De Morgan)")
      else => :plain("Push NOT into the test")
    }
    :push_every_not => :plain("Push every NOT all the way in")
    :pull_not => :plain("Pull a NOT outward (De Morgan)")
    :spell_out => :plain("Push IS NOT TRUE inward")
    :flatten => :plain("Merge the nested groups")
    :fold_fixed => :plain("Simplify TRUE and FALSE")
    :absorb(index) => :of_part(:absorb, parts_of(condition)[index])
    :factor(shared) => :of_part(:factor, shared)
    :distribute(index) => :of_part(:distribute, parts_of(condition)[index])
    :combine(column) => :of_column(:combine, column)
  }
}

fn Title.write(self, table: Table) -> Text {
  match self {
    :plain(text) => text
    :of_part(phrase, part) => phrase.words + sql.write_part(part, table)
    :of_column(phrase, column) => phrase.words + table.get(column).name
  }
}

// It's none if the text quotes a part that isn't written for this table.
fn Title.parse(text: Str, table: Table) -> Title? {
  for phrase in PartPhrase.all {
    quoted = text.strip_prefix(phrase.words) else continue
    return :of_part(phrase, parser.parse(quoted, table) catch _ { return none })
  }

  for phrase in ColumnPhrase.all {
    name = text.strip_prefix(phrase.words) else continue

    // An older page in another tab may have renamed the column, and left this title as it was.
    if table.find(name) is some(column) { return :of_column(phrase, column) }
  }

  :plain(text)
}

// What a law is called when it's applied to this condition.
pub fn law_title(law: Law, condition: Condition, table: Table) -> Text {
  Title.of_law(law, condition).write(table)
}

// A title is saved as text, so it's read back to be written for the new table. It's none if what
// the title names can't be written for that.
pub fn Cause.converted(self, change: TableChange) -> Cause? {
  :titled(text) = self else return self
  title: Title = match try Title.parse(text, change.before) {
    :plain(_) => return self
    :of_part(phrase, part) => :of_part(phrase, try change.convert(part))
    :of_column(phrase, column) => :of_column(phrase, try change.destination(column))
  }

  :titled(title.write(change.after))
}
