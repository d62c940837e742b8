// What Edit table does when another tab changes the sandbox while it's open.
import test_tabs { BrowserTab, css, open_tab }
import ./driver {
  edit_table, headline, link, open_exercise, sql_of, table_of, toggle_not_null, type_sql,
}

with test_tabs

const changed_notice = "The table was changed in another tab."

fn open_sandbox(browser: Str = "tab") -> BrowserTab {
  tab = open_tab("/", browser: browser)
  open_exercise(tab, "Sandbox")
  tab
}

// Works in another tab. This one misses that save unless `is_heard`, as it would if it were frozen.
fn elsewhere(tab: BrowserTab, is_heard: Bool, work: fn(BrowserTab)) {
  other = open_sandbox(browser: "other")
  other.store(:local, "notebook", tab.stored(:local, "notebook"))
  work(other)
  tab.store(:local, "notebook", other.stored(:local, "notebook"), is_heard: is_heard)
  other.close()
}

fn alerts(tab: BrowserTab) -> List<Text> { tab.texts(css(".table-editor .alert")) }

test "a table that was changed in another tab is shown, to be edited from there" {
  set_time_limit(120s)
  first = open_tab(link("price > 10", "price > 10 AND rating IS NOT NULL"))
  first.click("Edit table")
  elsewhere(first, each(true, false), other => toggle_not_null(other, 2))
  second = open_sandbox()

  first.type("Name of column 3", "units")
  first.click("Use this table")
  expect alerts(first) == [changed_notice]
  expect first.is_checked("Column 2 is NOT NULL") and first.value("Name of column 3") == "stock"
  expect table_of(second)[1..] == ["rating: one decimal, NOT NULL", "stock: whole number"]
  expect headline(second) == "Equivalent"

  first.type("Name of column 3", "units")
  first.click("Use this table")
  for tab in [first, second] {
    expect table_of(tab)[1..] == ["rating: one decimal, NOT NULL", "units: whole number"]
    expect headline(tab) == "Equivalent" and tab.count(css("dialog")) == 0
  }
}

test "another tab's filter doesn't get in the way, but its table stops a fresh start" {
  set_time_limit(120s)
  (first, second) = (open_tab(link("price > 10", "price > 10")), open_sandbox())
  first.click("Edit table")
  type_sql(second, "original", "stock > 3")
  first.type("Name of column 3", "units")
  first.click("Use this table")
  expect first.count(css("dialog")) == 0
  for tab in [first, second] { expect sql_of(tab, "original") == "WHERE units > 3" }

  first.click("Edit table")
  first.click("Remove column 3")
  first.click("Use this table")
  edit_table(second, [("Name of column 1", "cost")])
  first.click("Start afresh")
  expect alerts(first) == [changed_notice] and first.value("Name of column 1") == "cost"
  first.click("Cancel")
  for tab in [first, second] {
    expect table_of(tab)[0] == "cost: two decimals" and sql_of(tab, "original") == "WHERE units > 3"
  }
}
