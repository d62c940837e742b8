// What Your steps lists.
import test_tabs { BrowserTab, css, open_tab }
import ./driver { field, link, open_exercise, pick, step_titles, type_sql }

with test_tabs

fn steps(tab: BrowserTab) -> List<Text> {
  (titles, verdicts) = (step_titles(tab), tab.texts(css(".trail small")))
  filters = tab.texts(css(".trail p"))
  List.filled_by(titles.size, at => "{titles[at]}, {verdicts[at]}: {filters[at]}")
}

fn set_constant(tab: BrowserTab, test: Str, constant: Str) {
  tab.type(field("rewrite", test, "Constant"), constant)
  tab.press("enter")
}

test "each typed rewrite is a step of its own" {
  set_time_limit(120s)
  tab = open_tab("/")
  open_exercise(tab, "Push the NOT")
  type_sql(tab, "rewrite", "not price > 50 and not (rating < 3 and not stock = 0)")
  type_sql(tab, "rewrite", "price <= 50 and (not rating < 3 and stock = 0)")
  type_sql(tab, "rewrite", "price <= 50 and rating >= 3 and stock = 0")
  listed: List<Text> = [
    "Start, equivalent: NOT (price > 50 OR (rating < 3 AND NOT (stock = 0)))",
    "Typed SQL, equivalent: NOT (price > 50) AND NOT (rating < 3 AND NOT (stock = 0))",
    "Typed SQL, not equivalent: price <= 50 AND (NOT (rating < 3) AND stock = 0)",
    "Typed SQL, not equivalent: price <= 50 AND rating >= 3 AND stock = 0",
  ]
  expect steps(tab) == listed

  tab.click("Type SQL for the rewrite")
  tab.click("Use this filter")
  expect steps(tab) == listed

  tab.click("Undo")
  expect steps(tab) == listed[..3]
  tab.reload()
  expect steps(tab) == listed[..3]
}

test "the free edit that goes wrong is a step of its own, between two runs" {
  tab = open_tab(link("price >= 50 AND stock > 0", "price >= 50 AND stock > 0"))
  pick(tab, "menu-rewrite-1", "Move up")
  tab.type(field("rewrite", "stock > 0", "Comparison"), ">=")
  if each(false, true) { tab.reload() }
  set_constant(tab, "stock >= 0", "2")
  set_constant(tab, "stock >= 2", "1")
  listed: List<Text> = [
    "Start, equivalent: price >= 50 AND stock > 0",
    "Edited freely, equivalent: stock > 0 AND price >= 50",
    "Edited freely, not equivalent: stock >= 0 AND price >= 50",
  ]
  expect steps(tab) == listed + ["Edited freely, equivalent: stock >= 1 AND price >= 50"]

  tab.click("Undo")
  expect steps(tab) == listed + ["Edited freely, not equivalent: stock >= 2 AND price >= 50"]
}

test "the steps show where a rewrite went wrong" {
  tab = open_tab("/")
  tab.click("From original")
  pick(tab, "menu-rewrite-1", "Pull a NOT outward (De Morgan)")
  pick(tab, "menu-rewrite-1", "Remove this NOT")
  expect step_titles(tab) == ["Start", "Pull a NOT outward (De Morgan)", "Edited freely"]
  expect tab.texts(css(".trail small")) == ["equivalent", "equivalent", "not equivalent"]
  expect tab.texts(css(".trail p")) == [
    "rating >= 4 AND (price <= 20 OR price > 20)",
    "rating >= 4 AND NOT (price > 20 AND price <= 20)",
    "rating >= 4 AND (price > 20 AND price <= 20)",
  ]
}

test "each step is judged against the original as it is now, even a safe rewrite" {
  tab = open_tab(link("stock > 3", "NOT stock > 3"))
  pick(tab, "menu-rewrite", "Push NOT into the test")
  pick(tab, "menu-rewrite", "Wrap in NOT")
  expect tab.texts(css(".trail small")) == ["not equivalent", "not equivalent", "equivalent"]

  pick(tab, "menu-original", "Wrap in NOT")
  expect tab.texts(css(".trail small")) == ["equivalent", "equivalent", "not equivalent"]
}
