// Undo and Redo, by button and by key. field_undo.tests has the keys in a constant's field.
import test_tabs { css, open_tab }
import ./driver { link, pick, shop_table, sql_of, table_of, type_sql }

with test_tabs

test "each edit can be undone and redone, by button or by key" {
  tab = open_tab("/")
  pick(tab, "menu-rewrite", "Wrap in NOT")
  tab.click("From original")
  tab.click("Undo")
  expect sql_of(tab, "rewrite") == "WHERE NOT (rating >= 4)"
  tab.press("control+z")
  expect sql_of(tab, "rewrite") == "WHERE rating >= 4" and tab.is_disabled("Undo")
  tab.press("control+shift+z")
  tab.click("Redo")
  expect sql_of(tab, "rewrite") == sql_of(tab, "original") and tab.is_disabled("Redo")
}

test "Ctrl+Z in the dialog doesn't undo the work behind it" {
  set_time_limit(120s)
  tab = open_tab("/")
  type_sql(tab, "rewrite", "stock = 1")
  tab.click("Type SQL for the rewrite")
  tab.press("control+z")
  tab.focus("Cancel")
  tab.press("control+z")
  tab.click("Cancel")
  expect sql_of(tab, "rewrite") == "WHERE stock = 1"
}

test "Ctrl+Z in Edit table doesn't undo the work behind it, and Escape drops what was typed" {
  tab = open_tab(link("price > 10", "price > 10"))
  pick(tab, "menu-rewrite", "Wrap in NOT")
  tab.click("Edit table")
  tab.type("Name of column 3", "units")
  tab.focus("Cancel")
  tab.press("control+z")
  expect sql_of(tab, "rewrite") == "WHERE NOT (price > 10)"

  tab.press("escape")
  expect tab.count(css("dialog")) == 0 and table_of(tab) == shop_table
  tab.click("Edit table")
  expect tab.value("Name of column 3") == "stock"

  tab.click("Cancel")
  tab.click("Undo")
  expect sql_of(tab, "rewrite") == "WHERE price > 10"
}
