// Changing the sandbox's table.
import test_tabs { BrowserTab, css, open_tab }
import ../drafts { Draft }
import ./driver {
  edit_table, enter_table, headline, link, open_exercise, open_sandbox, open_saved, pick,
  saved_staff, shop_table, sql_of, step_titles, table_of, toggle_not_null, type_sql, witness,
}

with test_tabs

fn work_in(tab: BrowserTab) -> List<Text> {
  table_of(tab) + tab.texts(css(".sql, .trail strong, .trail small, .trail p"))
}

test "only the sandbox shows its table, which starts as the shop's" {
  tab = open_tab("/")
  expect not tab.is_visible("Edit table")
  open_exercise(tab, "Sandbox")
  expect tab.is_visible("Edit table") and table_of(tab) == shop_table
}

test "filters and steps outlast new decimals and a new name, or else the page asks" {
  set_time_limit(240s)
  tab = open_tab(link("stock > 3", "stock >= 4"))
  expect headline(tab) == "Equivalent"

  edit_table(tab, [("Kind of column 3", "one decimal")])
  expect tab.count(css("dialog")) == 0
  expect tab.texts(css(".sql")) == ["WHERE stock > 3", "WHERE stock >= 4"]
  expect headline(tab).starts_with("Not") and witness(tab)[2] == "3.5"

  type_sql(tab, "rewrite", "stock >= 3.1")
  type_sql(tab, "rewrite", "stock > 3")
  edit_table(tab, [("Name of column 3", "weight")])
  expect tab.texts(css(".trail p")) == ["weight >= 4", "weight >= 3.1", "weight > 3"]
  expect tab.texts(css(".trail small")) == ["not equivalent", "equivalent", "equivalent"]
  expect tab.value(css(".side-rewrite [aria-label=Column]")) == "weight"
  before = work_in(tab)

  edit_table(tab, [("Kind of column 3", "whole number")])
  tab.click("Keep my work")
  tab.click("Cancel")
  expect work_in(tab) == before

  edit_table(tab, [("Kind of column 3", "whole number")])
  tab.click("Start afresh")
  expect table_of(tab)[2] == "weight: whole number" and tab.count(css("dialog")) == 0
  expect tab.texts(css(".sql")) == ["WHERE TRUE", "WHERE TRUE"]
  expect step_titles(tab) == ["Start"]

  tab.click("Undo")
  expect work_in(tab) == before
}

test "a bad table is refused with the reason, and leaves the work as it was" {
  set_time_limit(240s)
  (columns, reason): (List<Draft>, Text) = each(
    ([Draft { name: "and" }], "word of SQL"),
    ([Draft { name: "null" }], "word of SQL"),
    ([Draft { name: "2nd" }], "Start with a letter"),
    ([Draft { name: "a".repeat(17) }], "up to 16"),
    ([Draft { name: "age" }, Draft { name: "Age" }], "Two columns are called age."),
    ([], "from 1 to 4 columns"),
    ([Draft { name: "a", lowest: "5", highest: "4" }], "above its highest"),
    ([Draft { name: "a", lowest: "0.5" }], "in steps of 1"),
  )

  tab = open_sandbox()
  before = work_in(tab)
  enter_table(tab, columns)
  expect tab.has_text(css(".alert"), reason)

  tab.click("Add a column")
  expect tab.count(css(".alert")) == 0
  tab.click("Cancel")
  expect work_in(tab) == before and tab.is_disabled("Undo")
}

test "a fifth column is refused with the reason" {
  tab = open_tab(link("TRUE", "TRUE"))
  tab.click("Edit table")
  tab.click("Add a column")
  expect tab.is_focused("Name of column 4")
  tab.click("Add a column")
  expect tab.has_text(css(".alert"), "from 1 to 4 columns") and tab.count(css(".column")) == 4
}

test "a name may start with a word of SQL, and a range may hold one value" {
  set_time_limit(240s)
  tab = open_tab(link("TRUE", "TRUE"))
  enter_table(tab, [
    Draft { name: "Notes", kind: :text },
    Draft { name: "in_stock", lowest: "4", highest: "4" },
  ])
  expect table_of(tab) == ["notes: text", "in_stock: whole number, 4 to 4"]
  type_sql(tab, "original", "notes IS NULL OR in_stock = 4")
  expect sql_of(tab, "original") == "WHERE notes IS NULL OR in_stock = 4"
}

test "one use of Edit table is one change, and none if nothing was changed" {
  tab = open_sandbox()
  edit_table(tab, [])
  expect tab.is_disabled("Undo") and tab.is_disabled("Restart")

  edit_table(tab, [
    ("Name of column 1", "cost"),
    ("Highest of column 2", "5"),
    ("Lowest of column 3", "0"),
  ])
  expect table_of(tab)
    == ["cost: two decimals", "rating: one decimal, at most 5", "stock: whole number, at least 0"]
  tab.click("Undo")
  expect table_of(tab) == shop_table and tab.is_disabled("Undo")
}

test "a rewrite still follows its original, and a run of edits goes on, after the table changes" {
  tab = open_tab(link("stock > 1", "stock > 1"))
  edit_table(tab, [("Name of column 3", "age")])
  pick(tab, "menu-original", "Wrap in NOT")
  expect tab.texts(css(".trail p")) == ["NOT (age > 1)"]

  for _ in 0..2 { pick(tab, "menu-rewrite", "Add a test with OR") }
  toggle_not_null(tab, 3)
  pick(tab, "menu-rewrite", "Delete")
  expect tab.texts(css(".trail p")) == ["NOT (age > 1)", "NOT (age > 1) OR price > 20", "TRUE"]
}

test "removing a column that isn't tested leaves the filters as they read" {
  tab = open_tab(link("stock > 1", "rating > 1.5"))
  tab.click("Edit table")
  tab.click("Remove column 1")
  expect tab.value("Name of column 1") == "rating" and tab.is_focused("Add a column")
  tab.click("Use this table")
  expect tab.texts(css(".sql")) == ["WHERE stock > 1", "WHERE rating > 1.5"]
  expect tab.texts(css(".witness dt")) == ["rating", "stock"]
}

test "a changed table is work to ask about, and only From original keeps it" {
  way = each("Restart", "Edit in sandbox")
  tab = open_sandbox()
  toggle_not_null(tab, 1)
  pick(tab, "menu-rewrite", "Delete")
  tab.click("From original")
  expect table_of(tab)[0] == "price: two decimals, NOT NULL"

  if way != "Restart" { open_exercise(tab, "NOT IN") }
  tab.click(way)
  tab.click("Replace it")
  expect table_of(tab) == shop_table
}

test "swapping two names swaps them in the saved steps' titles, until one Undo" {
  tab = open_saved(saved_staff)
  open_exercise(tab, "Sandbox")
  edit_table(tab, [
    ("Name of column 1", "salary"),
    ("Name of column 4", "status"),
    ("Kind of column 4", "one decimal"),
  ])
  expect tab.count(css("dialog")) == 0 and table_of(tab)[3] == "status: one decimal"
  expect step_titles(tab)
    == ["Start", "Factor out salary = 'open'", "Combine the tests of status", "Typed SQL"]
  expect sql_of(tab, "rewrite") == "WHERE status > 10.5 AND salary = 'open'"
  expect headline(tab) == "Equivalent"

  tab.click("Undo")
  expect step_titles(tab)
    == ["Start", "Factor out status = 'open'", "Combine the tests of salary", "Typed SQL"]
}
