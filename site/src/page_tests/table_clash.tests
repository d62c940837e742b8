// What Edit table does when another tab changes the sandbox while it's open.
import test_tabs { BrowserTab, css, open_tab }
import ../constants { Kind }
import ../drafts { Draft, drafts_of }
import ./driver {
  edit_table, elsewhere, headline, link, link_with_table, open_sandbox, pick, sql_of, table_of,
  toggle_not_null, type_sql,
}
import ../tables { shop }

with test_tabs

const changed_notice = "The table was changed in another tab."

fn alerts(tab: BrowserTab) -> List<Text> { tab.texts(css(".table-editor .alert")) }

test "a table that was changed in another tab is shown, to be edited from there" {
  set_time_limit(120s)
  first = open_tab(link("price > 10", "price > 10 AND rating IS NOT NULL"))
  first.click("Edit table")
  elsewhere(first, each(true, false), other => toggle_not_null(other, 2))
  second = open_sandbox()

  first.type("Name of column 3", "units")
  first.click("Use this table")
  expect alerts(first) == [changed_notice]
  expect first.is_checked("Column 2 is NOT NULL") and first.value("Name of column 3") == "stock"
  expect table_of(second)[1..] == ["rating: one decimal, NOT NULL", "stock: whole number"]
  expect headline(second) == "Equivalent"

  first.type("Name of column 3", "units")
  first.click("Use this table")
  for tab in [first, second] {
    expect table_of(tab)[1..] == ["rating: one decimal, NOT NULL", "units: whole number"]
    expect headline(tab) == "Equivalent" and tab.count(css("dialog")) == 0
  }
}

test "another tab's filter doesn't get in the way, but its table stops a fresh start" {
  set_time_limit(120s)
  (first, second) = (open_tab(link("price > 10", "price > 10")), open_sandbox())
  first.click("Edit table")
  type_sql(second, "original", "stock > 3")
  first.type("Name of column 3", "units")
  first.click("Use this table")
  expect first.count(css("dialog")) == 0
  for tab in [first, second] { expect sql_of(tab, "original") == "WHERE units > 3" }

  first.click("Edit table")
  first.click("Remove column 3")
  first.click("Use this table")
  edit_table(second, [("Name of column 1", "cost")])
  first.click("Start afresh")
  expect alerts(first) == [changed_notice] and first.value("Name of column 1") == "cost"
  first.click("Cancel")
  for tab in [first, second] {
    expect table_of(tab)[0] == "cost: two decimals" and sql_of(tab, "original") == "WHERE units > 3"
  }
}

// The first two leave the table as it was.
type OtherChange =
  | filter
  | there_and_back
  | name
  | kind
  | not_null
  | lowest
  | highest
  | extra_column
  | fewer_columns
  | restart

fn OtherChange.make(self, tab: BrowserTab) {
  match self {
    :filter => pick(tab, "menu-original", "Wrap in NOT")
    :there_and_back => for _ in 0..2 { toggle_not_null(tab, 2) }
    :name => edit_table(tab, [("Name of column 1", "cost")])
    :kind => edit_table(tab, [("Kind of column 2", "text")])
    :not_null => toggle_not_null(tab, 2)
    :lowest => edit_table(tab, [("Lowest of column 1", "0")])
    :highest => edit_table(tab, [("Highest of column 2", "5")])
    :extra_column => {
      tab.click("Edit table")
      tab.click("Add a column")
      tab.type("Name of column 4", "age")
      tab.click("Use this table")
    }
    :fewer_columns => {
      tab.click("Edit table")
      tab.click("Remove column 1")
      tab.click("Use this table")
    }
    :restart => {
      tab.click("Restart")
      tab.click("Replace it")
    }
  }
}

// The table as the open dialog's fields have it, in the words of the table's panel.
fn table_in_fields(tab: BrowserTab) -> List<Text> {
  var lines = List<Text>()
  for number in 1..=tab.count(css(".table-editor .column")) {
    kind = Kind.from_name(tab.value("Kind of column {number}")) else panic("it's in the menu")
    var line = "{tab.value("Name of column {number}")}: {kind.label}"
    if tab.is_checked("Column {number} is NOT NULL") { line += ", NOT NULL" }
    for (end, words) in [("Lowest", "at least"), ("Highest", "at most")] {
      label = "{end} of column {number}"
      if kind != :text and tab.value(label) != "" { line += ", {words} {tab.value(label)}" }
    }

    lines.push(line)
  }

  lines
}

type Attempt = rename | bad_table | start_afresh

test "Edit table saves nothing over a table that it didn't show, and only that gets in its way" {
  set_time_limit(120s)
  change = OtherChange.all[each(0..OtherChange.all.size)]
  attempt = Attempt.all[each(0..Attempt.all.size)]
  columns = drafts_of(shop)[..2] + [Draft { name: "stock", is_required: true }]
  tab = open_tab(link_with_table(columns, "stock > 3", "stock > 3"))

  tab.click("Edit table")
  match attempt {
    :rename => tab.type("Name of column 3", "units")
    :bad_table => tab.type("Name of column 3", "2nd")
    :start_afresh => {
      tab.click("Remove column 3")
      tab.click("Use this table")
    }
  }

  elsewhere(tab, each(true, false), other => change.make(other))
  theirs = tab.stored(:local, "notebook")
  tab.click(if attempt == :start_afresh { "Start afresh" } else { "Use this table" })

  if change is not (:filter | :there_and_back) {
    expect tab.stored(:local, "notebook") == theirs and alerts(tab) == [changed_notice]
    expect table_in_fields(tab) == table_of(tab)
    tab.click("Use this table")
    expect tab.stored(:local, "notebook") == theirs and tab.count(css("dialog")) == 0
  } else if attempt == :bad_table {
    expect tab.has_text(css(".alert"), "can't be a name")
  } else {
    renamed = if change == :filter { "WHERE NOT (units > 3)" } else { "WHERE units > 3" }
    expect sql_of(tab, "original") == if attempt == :rename { renamed } else { "WHERE TRUE" }
    expect tab.count(css("dialog")) == 0
  }
}

test "a table that couldn't be saved isn't taken for another tab's change" {
  tab = open_tab(link("stock > 3", "stock > 3"))
  tab.set_storage_full(true)
  for name in ["units", "boxes"] {
    edit_table(tab, [("Name of column 3", name)])
    expect tab.count(css("dialog")) == 0 and sql_of(tab, "original") == "WHERE {name} > 3"
  }
}

test "a table that another tab changes under the dialog doesn't mix up the columns" {
  first = open_tab(link("rating > 1 AND stock > 2", "TRUE"))
  second = open_sandbox()
  first.click("Edit table")
  first.type("Name of column 2", "stars")

  second.click("Edit table")
  second.click("Remove column 1")
  second.click("Use this table")
  first.click("Use this table")
  expect sql_of(first, "original") == "WHERE rating > 1 AND stock > 2"

  first.type("Name of column 1", "stars")
  first.click("Use this table")
  for tab in [first, second] {
    expect sql_of(tab, "original") == "WHERE stars > 1 AND stock > 2"
  }
}
