// The Type SQL dialog.
import test_tabs { css, open_tab }
import ./driver { headline, link, sql_of, step_titles, type_sql }

with test_tabs

test "typed SQL becomes the tree" {
  set_time_limit(120s)
  tab = open_tab("/")
  type_sql(tab, "rewrite", "not (rating < 4 or price between 2 and 1)")
  expect sql_of(tab, "rewrite") == "WHERE NOT (rating < 4 OR (price >= 2 AND price <= 1))"
  expect headline(tab) == "Equivalent"
  expect tab.count(css("dialog")) == 0
}

test "typed SQL can be accepted with the keyboard alone" {
  set_time_limit(120s)
  tab = open_tab("/")
  tab.press_in("Type SQL for the rewrite", "enter")
  tab.type("SQL", "stock = 1")
  for key in ["tab", "tab"] { tab.press(key) }
  expect tab.value("SQL") == "stock = 1"
  tab.press("enter")
  expect sql_of(tab, "rewrite") == "WHERE stock = 1"
  expect tab.is_focused("Type SQL for the rewrite")
}

test "the dialog opens on its own filter, and accepting that changes nothing" {
  set_time_limit(120s)
  original = "stock > 0 AND (price < 15 OR rating >= 4.5)"
  rewrite = "(stock > 1 OR price < 2) AND NOT (rating = 3 OR stock IS NULL)"
  tab = open_tab(link(original, rewrite))

  tab.click("Type SQL for the original")
  expect tab.value("SQL") == "stock > 0\nAND (price < 15 OR rating >= 4.5)"
  tab.click("Use this filter")
  tab.click("Type SQL for the rewrite")
  expect tab.value("SQL") == "(stock > 1 OR price < 2)\nAND NOT (rating = 3 OR stock IS NULL)"
  tab.click("Use this filter")

  expect tab.texts(css(".sql")) == ["WHERE {original}", "WHERE {rewrite}"]
  expect step_titles(tab) == ["Start"] and tab.count(css("dialog")) == 0
}

test "the dialog changes only the filter that it was opened for" {
  set_time_limit(120s)
  tab = open_tab(link("stock = 1", "stock = 2"))
  type_sql(tab, "original", "stock = 3")
  expect tab.texts(css(".sql")) == ["WHERE stock = 3", "WHERE stock = 2"]
  type_sql(tab, "rewrite", "stock = 4")
  expect tab.texts(css(".sql")) == ["WHERE stock = 3", "WHERE stock = 4"]
}

test "a mistake is explained until the text changes, and Cancel keeps the filter" {
  set_time_limit(120s)
  tab = open_tab("/")
  type_sql(tab, "rewrite", "cost > 2")
  expect tab.texts(css(".alert")) == ["Expected a column: price, rating or stock."]
  tab.type("SQL", "price > 2")
  expect tab.count(css(".alert")) == 0

  tab.click("Cancel")
  tab.click("Type SQL for the rewrite")
  expect tab.value("SQL") == "rating >= 4"
}

test "SQL that's too large stays in the dialog, to be shortened" {
  set_time_limit(120s)
  tab = open_tab("/")
  text = each("TRUE" + " OR TRUE".repeat(16), "NOT ".repeat(8) + "TRUE")
  type_sql(tab, "rewrite", text)
  expect tab.has_text(css(".alert"), "up to 16 tests") and tab.value("SQL") == text
}
