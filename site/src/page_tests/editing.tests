// Changing a filter by its menus and fields.
import test_tabs { css, open_tab }
import ./driver { constant_field, field, headline, link, pick, sql_of, witness }

with test_tabs

test "a wrong rewrite is mended from the menus" {
  tab = open_tab("/")
  pick(tab, "menu-rewrite", "Add a test with AND")
  expect headline(tab) == "Not equivalent, even with nothing missing"
  expect tab.has_text(
    css(".finding"),
    "the original is TRUE and the rewrite is FALSE, so the rewrite loses it",
  )

  tab.type(field("rewrite", "price > 20", "Comparison"), "IS NOT NULL")
  expect sql_of(tab, "rewrite") == "WHERE rating >= 4 AND price IS NOT NULL"
  expect headline(tab) == "Equivalent, but don't negate them"
  expect tab.has_text(css(".finding"), "the original is UNKNOWN and the rewrite is FALSE")
  expect witness(tab) == ["NULL", "4", "5"]
}

test "a test's column, comparison and constant can each be changed" {
  tab = open_tab("/")
  tab.type(field("rewrite", "rating >= 4", "Column"), "price")
  tab.type(field("rewrite", "price >= 4", "Comparison"), "<>")
  tab.type(field("rewrite", "price <> 4", "Constant"), " 19.90 ")
  tab.press("enter")
  expect tab.value(field("rewrite", "price <> 19.9", "Constant")) == "19.9"

  tab.type(field("rewrite", "price <> 19.9", "Constant"), "null")
  tab.press("enter")
  expect tab.texts(css(".side-rewrite .truth")) == ["UNKNOWN"]

  tab.type(field("rewrite", "price <> NULL", "Column"), "FALSE")
  expect sql_of(tab, "rewrite") == "WHERE FALSE"
}

test "a test for NULL shows in its menus, and keeps its sense in another column" {
  comparison = each("IS NULL", "IS NOT NULL")
  tab = open_tab(link("TRUE", "price {comparison}"))
  tab.type(field("rewrite", "price {comparison}", "Column"), "stock")
  expect tab.value(field("rewrite", "stock {comparison}", "Comparison")) == comparison

  tab.type(field("rewrite", "stock {comparison}", "Comparison"), "<")
  expect sql_of(tab, "rewrite") == "WHERE stock < 5"
}

test "TRUE and FALSE show in the column's menu, and can become a comparison again" {
  (side, word) = (each("original", "rewrite"), each("TRUE", "FALSE"))
  other_side = if side == "original" { "rewrite" } else { "original" }
  tab = open_tab(link("price = 1 OR stock = 2", "price = 1 AND stock = 2"))
  untouched = sql_of(tab, other_side)

  tab.type(field(side, "price = 1", "Column"), word)
  expect tab.value(field(side, word, "Column")) == word

  tab.type(field(side, word, "Column"), "rating")
  expect sql_of(tab, side).starts_with("WHERE rating > 4 ") and sql_of(tab, other_side) == untouched
}

test "a link's rewrite stays as it is, though the original matches it for a moment" {
  tab = open_tab(link("stock > 1", "stock >= 1"))
  tab.type(field("original", "stock > 1", "Comparison"), ">=")
  if each(false, true) { tab.reload() }
  tab.type(field("original", "stock >= 1", "Comparison"), "<")
  expect tab.texts(css(".sql")) == ["WHERE stock < 1", "WHERE stock >= 1"]
}

test "a constant that doesn't fit is explained, and the field goes back" {
  tab = open_tab("/")
  constant = field("rewrite", "rating >= 4", "Constant")
  tab.type(constant, each("", "four", "4.25"))
  tab.press("enter")
  expect tab.has_text(css(".toast"), "from -99999999.9 to 99999999.9 in steps of 0.1")
  expect tab.value(constant) == "4"
}

test "a field takes NULL in any case, and a number only if nothing else is with it" {
  tab = open_tab(link("price > 10", "price > 10"))
  constant = constant_field("rewrite")
  tab.type(constant, "NuLl")
  tab.press("enter")
  expect sql_of(tab, "rewrite") == "WHERE price > NULL" and tab.count(css(".toast")) == 0

  tab.type(constant, each("- 1", "7 -- why"))
  tab.press("enter")
  advice = "Compare price with NULL, or a number from -9999999.99 to 9999999.99 in steps of 0.01."
  expect tab.has_text(css(".toast"), advice) and tab.value(constant) == "NULL"

  tab.type(constant, "-.5")
  tab.press("enter")
  expect tab.value(constant) == "-0.5" and sql_of(tab, "rewrite") == "WHERE price > -0.5"
}

test "a safe rewrite gives what its menu item showed, and keeps the focus" {
  tab = open_tab("/")
  pick(tab, "menu-rewrite", "Wrap in NOT")
  tab.click(css("#menu-rewrite"))
  expect tab.texts(css(".offer small")) == ["rating < 4"]
  tab.click("Push NOT into the test")
  expect sql_of(tab, "rewrite") == "WHERE rating < 4"
  expect tab.is_focused(css("#menu-rewrite"))
}

test "safe rewrites are offered on the rewrite, and not on the original" {
  side = each("original", "rewrite")
  tab = open_tab(link("NOT stock = 1", "NOT stock = 1"))
  tab.click(css("#menu-{side}"))
  expect tab.is_visible("Remove this NOT")
  expect tab.is_visible("Push NOT into the test") == (side == "rewrite")
}

test "a safe rewrite past the limit is refused, with the reason" {
  tab = open_tab(link("TRUE", "price > 1 AND stock IN (1, 2, 3, 4, 5, 6, 7, 8, 9)"))
  before = sql_of(tab, "rewrite")
  pick(tab, "menu-rewrite", css("[aria-label^=Distribute]"))
  expect tab.has_text(css(".toast"), "up to 16 tests, on 8 levels")
  expect sql_of(tab, "rewrite") == before and tab.count(css(".trail li")) == 1
}

test "deleting a part moves the focus to what's left" {
  tab = open_tab("/")
  pick(tab, "menu-rewrite", "Add a test with OR")
  pick(tab, "menu-rewrite-0", "Delete")
  expect sql_of(tab, "rewrite") == "WHERE price > 20"
  expect tab.is_focused(css("#menu-rewrite"))
}

test "an edit past the limit is refused, with the reason" {
  tab = open_tab("/")
  for _ in 0..8 { pick(tab, "menu-rewrite", "Wrap in NOT") }
  expect tab.count(css(".side-rewrite .gate")) == 7
  expect tab.has_text(css(".toast"), "up to 16 tests, on 8 levels")
}

test "a constant that's left half typed goes to its own test, though that test then moves" {
  tab = open_tab("/")
  pick(tab, "menu-rewrite", "Add a test with OR")
  tab.type(field("rewrite", "rating >= 4", "Constant"), "3.")
  pick(tab, "menu-rewrite-1", "Move up")
  expect sql_of(tab, "rewrite") == "WHERE price > 20 OR rating >= 3"
  expect tab.value(field("rewrite", "price > 20", "Constant")) == "20"
  expect tab.value(field("rewrite", "price > 20", "Comparison")) == ">"
  expect tab.value(field("rewrite", "rating >= 3", "Column")) == "rating"
}

test "the remaining free edits do what their words say" {
  tab = open_tab("/")
  pick(tab, "menu-rewrite", "Add a test with AND")
  pick(tab, "menu-rewrite", "Change AND to OR")
  tab.type(field("rewrite", "price > 20", "Comparison"), "IS NULL")
  pick(tab, "menu-rewrite-0", "Wrap in IS NOT TRUE")
  pick(tab, "menu-rewrite-0", "Move down")
  expect sql_of(tab, "rewrite") == "WHERE price IS NULL OR (rating >= 4) IS NOT TRUE"

  pick(tab, "menu-rewrite-1", "Remove this IS NOT TRUE")
  pick(tab, "menu-rewrite", "Change OR to AND")
  expect sql_of(tab, "rewrite") == "WHERE price IS NULL AND rating >= 4"
}

test "a click that leaves a refused constant still lands on the button beside it" {
  set_time_limit(120s)
  tab = open_tab(link("TRUE", "stock > 1"))
  before = tab.bounding_box(css("#menu-rewrite"))
  tab.type(field("rewrite", "stock > 1", "Constant"), "é😀 <b> ")
  expect tab.bounding_box(css("#menu-rewrite")).x > before.x

  pick(tab, "menu-rewrite", "Wrap in NOT")
  expect sql_of(tab, "rewrite") == "WHERE NOT (stock > 1)"
}
