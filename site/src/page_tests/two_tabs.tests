// What another tab's work does to this one's work, its marked row, and its Undo and Redo.
import test_tabs { BrowserTab, css, open_tab }
import ./driver { elsewhere, open_exercise, open_sandbox, pick, sql_of, type_sql }

with test_tabs

test "two tabs share their work, and Undo in one can't erase the other's" {
  (first, second) = (open_tab("/"), open_tab("/"))
  pick(first, "menu-rewrite", "Wrap in NOT")
  pick(second, "menu-rewrite", "Push NOT into the test")
  open_exercise(second, "Sandbox")
  expect sql_of(first, "rewrite") == "WHERE rating < 4" and first.is_disabled("Undo")
}

test "a change in another tab puts its counterexample on the trees here too" {
  (first, second) = (open_tab("/"), open_tab("/"))
  first.click("Try price 21")
  pick(second, "menu-rewrite", "Add a test with AND")
  expect first.texts(css(".stop[aria-pressed=true] .value")) == ["19", "4"]
  expect first.texts(css(".fate")) == ["keeps the row", "drops the row"]
}

test "another tab's change forgets Undo and Redo only for its own exercise" {
  set_time_limit(120s)
  first = open_sandbox()
  type_sql(first, "original", "stock > 7 and price < 3")
  first.click("Restart")
  first.click("Replace it")

  second = open_tab("/")
  pick(second, "menu-rewrite", "Wrap in NOT")
  expect first.is_enabled("Undo")
  first.click("Undo")
  expect sql_of(first, "original") == "WHERE stock > 7 AND price < 3"
  open_exercise(first, "Every price")
  for tab in [first, second] { expect sql_of(tab, "rewrite") == "WHERE NOT (rating >= 4)" }

  for tab in [first, second] { open_exercise(tab, "Sandbox") }
  expect first.is_enabled("Undo") and first.is_enabled("Redo")
  pick(second, "menu-rewrite", "Wrap in NOT")
  expect first.is_disabled("Undo") and first.is_disabled("Redo")
}

// A tab that has something to undo and to redo in Every price, and hasn't heard that the rewrite
// of this exercise was then deleted elsewhere.
fn tab_that_missed(title: Str) -> BrowserTab {
  tab = open_tab("/")
  for _ in 0..2 { pick(tab, "menu-rewrite", "Wrap in NOT") }
  tab.click("Undo")

  elsewhere(tab, false, other => {
    open_exercise(other, title)
    pick(other, "menu-rewrite", "Delete")
  })

  tab
}

test "Undo doesn't erase work that this tab hasn't heard of" {
  tab = tab_that_missed("Every price")
  tab.click("Undo")
  expect sql_of(tab, "rewrite") == "WHERE TRUE" and tab.is_disabled("Undo")
  tab.reload()
  expect tab.texts(css(".trail p")) == ["rating >= 4", "TRUE"]
}

test "after a missed save, no number of Undos or Redos erases it" {
  set_time_limit(120s)
  title = each("Every price", "NOT IN")
  tab = tab_that_missed(title)
  edits_first = each(false, true)
  if edits_first { pick(tab, "menu-rewrite", "Wrap in IS NOT TRUE") }

  for _ in 0..3 {
    tab.press(if edits_first { "control+z" } else { "control+shift+z" })
  }

  for _ in 0..3 { tab.press("control+z") }
  tab.reload()
  expect sql_of(tab, "rewrite")
    == if title == "Every price" { "WHERE TRUE" } else { "WHERE rating >= 4" }
  open_exercise(tab, title)
  expect sql_of(tab, "rewrite") == "WHERE TRUE"
}
