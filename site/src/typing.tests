import test_tabs { css, open_tab }
import ./driver { headline, sql_of, type_sql }

with test_tabs

test "typed SQL becomes the tree" {
  set_time_limit(120s)
  tab = open_tab("/")
  type_sql(tab, "rewrite", "not (rating < 4 or price between 2 and 1)")
  expect sql_of(tab, "rewrite") == "WHERE NOT (rating < 4 OR (price >= 2 AND price <= 1))"
  expect headline(tab) == "Equivalent"
  expect tab.count(css("dialog")) == 0
}

test "a mistake is explained until the text changes, and Cancel keeps the filter" {
  set_time_limit(120s)
  tab = open_tab("/")
  type_sql(tab, "rewrite", "cost > 2")
  expect tab.texts(css(".alert")) == ["Expected a column: price, rating or stock."]
  tab.type("SQL", "price > 2")
  expect tab.count(css(".alert")) == 0

  tab.click("Cancel")
  tab.click("Type SQL for the rewrite")
  expect tab.value("SQL") == "rating >= 4"
}

test "SQL that's too large stays in the dialog, to be shortened" {
  set_time_limit(120s)
  tab = open_tab("/")
  text = "TRUE" + " OR TRUE".repeat(16)
  type_sql(tab, "rewrite", text)
  expect tab.has_text(css(".alert"), "up to 16 tests") and tab.value("SQL") == text
}

test "a crowded map shows the layer that has the marked row" {
  set_time_limit(120s)
  tab = open_tab("/")
  type_sql(tab, "rewrite", "price IN (1, 2, 3, 4) OR rating IN (1, 2, 3) OR stock IN (10, 20)")
  expect tab.has_text(css(".tally"), "in 720 rows")
  expect tab.count(css(".layer .tile")) == 120
  tab.click("Try stock 15")
  expect tab.texts(css("figcaption")) == ["stock 15"]
  expect tab.count(css(".tile[aria-pressed=true]")) == 1
}
