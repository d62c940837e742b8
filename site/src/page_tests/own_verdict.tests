// The verdict, the number lines and the menus, on a table of one's own.
import test_tabs { BrowserTab, css, open_tab }
import ../drafts { Draft }
import ./driver {
  depends, edit_table, field, headline, link, link_with_table, open_exercise, open_with_table, pick,
  sql_of, staff, toggle_not_null, type_both, type_sql, witness,
}

with test_tabs

const for_any_row = "Not equivalent, even with nothing missing"
const for_missing = "Not equivalent, but only when a value is missing"

fn line_of(tab: BrowserTab, name: Str) -> List<Text> {
  tab.texts(css("[aria-label='Values of {name}'] .value"))
}

fn refusal(tab: BrowserTab, text: Str) -> Text {
  type_sql(tab, "rewrite", text)
  reason = tab.texts(css(".alert"))[0]
  tab.click("Cancel")
  reason
}

test "each NOT NULL takes a column's missing value out of the verdict, the steps and the map" {
  set_time_limit(240s)
  tab = open_with_table([Draft { name: "age" }, Draft { name: "status", kind: :text }])
  type_sql(tab, "original", "NOT (age < 18 OR status = 'closed')")
  pick(tab, "menu-rewrite", "Push every NOT all the way in")
  expect sql_of(tab, "rewrite") == "WHERE age >= 18 AND status <> 'closed'"
  expect headline(tab) == "Equivalent" and not depends(tab)

  type_sql(tab, "rewrite", "(age < 18 OR status = 'closed') IS NOT TRUE")
  expect headline(tab) == for_missing
  toggle_not_null(tab, 1)
  expect headline(tab) == for_missing and witness(tab) == ["18", "NULL"]

  toggle_not_null(tab, 2)
  expect headline(tab) == "Equivalent" and depends(tab)
  expect tab.texts(css(".trail small")) == ["equivalent", "equivalent", "equivalent"]
  expect line_of(tab, "age") == ["17", "18", "19"]
    and line_of(tab, "status") == ["'closed'", "'other'"]
  expect tab.count(css(".layer .tile")) == 6 and tab.count(css(".tile[aria-label*=NULL]")) == 0

  tab.click("Undo")
  expect tab.texts(css(".trail small")) == ["equivalent", "equivalent", "not equivalent"]
  expect tab.count(css(".tile[aria-label*=NULL]")) == 3
}

test "a range counts in the sandbox, and doesn't forbid NULL or reach the exercises" {
  set_time_limit(240s)
  tab = open_tab(link("stock <> 0", "stock > 0"))
  expect headline(tab) == for_any_row
  edit_table(tab, [("Lowest of column 3", "0")])
  expect headline(tab) == "Equivalent" and depends(tab)
  expect line_of(tab, "stock") == ["NULL", "0", "1"]

  edit_table(tab, [("Lowest of column 2", "1"), ("Highest of column 2", "5")])
  type_both(tab, "rating <= 5", "TRUE")
  expect headline(tab) == for_missing and not depends(tab)
  type_sql(tab, "rewrite", "rating IS NOT NULL")
  expect headline(tab) == "Equivalent, but don't negate them" and depends(tab)

  toggle_not_null(tab, 1)
  open_exercise(tab, "Every price")
  expect headline(tab) == for_missing and witness(tab) == ["NULL", "4", "5"]
}

test "a row stays in range, wherever the constants are" {
  set_time_limit(240s)
  tab = open_with_table([
    Draft { name: "age", is_required: true, lowest: "18", highest: "21" },
    Draft {
      name: "salary",
      kind: :two_decimals,
      is_required: true,
      lowest: "30000",
      highest: "90000",
    },
  ])

  type_both(tab, "age > 10 AND age < 100", "FALSE")
  expect headline(tab) == for_any_row and witness(tab) == ["21", "30000"]
  type_both(tab, "age IN (18, 19, 21)", "TRUE")
  expect witness(tab) == ["20", "30000"]
  type_both(tab, "salary > 50000", "salary >= 50000.01")
  expect headline(tab) == "Equivalent" and not depends(tab)
  type_both(tab, "salary > 9999999.99", "FALSE")
  expect headline(tab) == "Equivalent" and depends(tab)

  for text in ["salary > 10000000", "salary > 0.001"] {
    expect refusal(tab, text).ends_with("from -9999999.99 to 9999999.99 in steps of 0.01.")
  }
}

test "texts match exactly, and the empty one isn't NULL" {
  set_time_limit(240s)
  tab = open_with_table([Draft { name: "name", kind: :text }, Draft { name: "age" }])
  type_both(tab, "NAME = 'O''Neil'", "name = 'o''neil'")
  expect sql_of(tab, "original") == "WHERE name = 'O''Neil'" and headline(tab) == for_any_row

  type_both(tab, "name <> ''", "name IS NOT NULL")
  expect witness(tab)[0] == "''" and tab.count(css(".witness .null")) == 0
  type_sql(tab, "original", "name IN ('', 'a', 'other', 'NULL')")
  expect witness(tab)[0] == "'other 2'"
  expect tab.texts(css(".stop small")) == ["missing", "named", "named", "named", "named", "unnamed"]

  expect refusal(tab, "name < 'b'") == "name holds text, so it takes only =, <>, IN and IS NULL."
  expect refusal(tab, "name = 3")
    == "Compare name with NULL, or a text of up to 20 characters in single quotes."
  expect refusal(tab, "name = 'é🙂' OR age = 'é'").starts_with("Compare age with NULL, or a number")
  expect refusal(tab, "price > 1") == "Expected a column: name or age."
}

test "the menus and fields work with the table's columns" {
  tab = open_with_table([Draft { name: "status", kind: :text }, Draft { name: "age" }])
  pick(tab, "menu-rewrite", "Add a test with AND")
  expect tab.texts(css(".side-rewrite .test:has(input) option"))
    == ["status", "age", "TRUE", "FALSE", "=", "<>", "IS NULL", "IS NOT NULL"]

  constant = css(".side-rewrite input")
  for (typed, shown) in [
    ("3", "'abc'"), ("null", "NULL"), ("'NULL'", "'NULL'"), (" 'a''b' ", "'a''b'"),
  ] {
    tab.type(constant, typed)
    tab.press("enter")
    expect tab.value(constant) == shown
      and sql_of(tab, "rewrite") == "WHERE TRUE AND status = {shown}"
  }

  tab.type(css(".side-rewrite [aria-label=Comparison]"), "<>")
  expect sql_of(tab, "rewrite") == "WHERE TRUE AND status <> 'a''b'"
  tab.type(css(".side-rewrite .test:has(input) [aria-label=Column]"), "age")
  tab.type(field("rewrite", "age <> 5", "Comparison"), ">")
  expect sql_of(tab, "rewrite") == "WHERE TRUE AND age > 5"
}

test "a row that was picked gives way to one that the new table allows" {
  tab = open_tab(link("stock > 0", "stock > 0"))
  tab.click(each("Try stock NULL", "Try stock -1"))
  tab.click("Edit table")
  for number in [1, 3] { tab.click("Column {number} is NOT NULL") }
  tab.type("Lowest of column 3", "2")
  tab.type("Highest of column 1", "10")
  tab.click("Use this table")
  expect tab.attribute(css(".tile[aria-pressed=true]"), "aria-label")
    == "price 10, rating 4, stock 2: original TRUE, rewrite TRUE"
}

test "a test that's switched to another column, or back from IS NULL, starts within its range" {
  tab = open_tab(link_with_table(staff, "status = 'open'", "status = 'open'"))
  tab.type(css(".side-rewrite [aria-label=Column]"), "age")
  expect sql_of(tab, "rewrite") == "WHERE age = 18"

  for comparison in ["IS NULL", "<"] {
    tab.type(css(".side-rewrite [aria-label=Comparison]"), comparison)
  }

  expect sql_of(tab, "rewrite") == "WHERE age < 18" and headline(tab) == for_any_row
  expect witness(tab)[..2] == ["'open'", "18"]
}
