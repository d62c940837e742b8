// The exercises, their goals and ticks, and the primer.
import test_tabs { css, open_tab }
import ./driver { field, headline, open_exercise, open_sandbox, pick, sql_of, ticks, type_sql }

with test_tabs

test "an exercise is solved once all its goals are met, and keeps its tick" {
  tab = open_tab("/")
  expect tab.texts(css(".goals .met")) == ["At most 2 tests"]
  open_exercise(tab, "Say it once")
  expect tab.texts(css(".goals .met")) == ["The same rows pass"]

  pick(tab, "menu-rewrite", "Factor out stock > 0")
  expect tab.count(css(".lesson")) == 1 and tab.count(css(".solved")) == 1
  tab.click("Restart")
  expect tab.count(css(".lesson")) == 0 and tab.count(css(".solved")) == 1
}

test "a rewrite that meets the other goals, but passes other rows, gets no tick" {
  tab = open_tab("/")
  pick(tab, "menu-rewrite", "Add a test with AND")
  expect tab.texts(css(".goals .met")) == ["At most 2 tests"]
  expect tab.count(css(".lesson")) == 0 and tab.count(css(".solved")) == 0

  tab.type(field("rewrite", "price > 20", "Comparison"), "IS NOT NULL")
  expect tab.texts(css(".goals .met")) == ["The same rows pass", "At most 2 tests"]
  expect tab.count(css(".lesson")) == 1

  open_exercise(tab, "NOT IN")
  expect ticks(tab) == ["Every price"]
}

test "a solved exercise trades its hint for its lesson, and leads to the one after it" {
  tab = open_tab("/")
  open_exercise(tab, "Say it once")
  tab.click("Hint")
  expect tab.texts(css(".note")) == ["Both branches of the OR share a test. Click the OR."]
  expect tab.attribute(css(".goals li:last-child span"), "aria-label") == "To do"

  pick(tab, "menu-rewrite", "Factor out stock > 0")
  expect tab.has_text(css(".note"), "Solved. Factoring and distributing")
  expect tab.attribute(css(".goals li:last-child span"), "aria-label") == "Done"

  tab.click("Next")
  expect tab.texts(css("[aria-selected=true] .topic")) == ["On the edge"]
}

test "the last exercise can be solved as its hint says, and leads to the sandbox" {
  tab = open_tab("/")
  open_exercise(tab, "The tangle")
  pick(tab, "menu-rewrite", "Push every NOT all the way in")
  pick(tab, "menu-rewrite", "Merge the nested groups")
  pick(tab, "menu-rewrite", "Factor out stock > 0")
  expect sql_of(tab, "rewrite") == "WHERE stock > 0 AND (price < 30 OR rating >= 4 OR price >= 30)"

  pick(tab, "menu-rewrite-1-2", "Delete")
  tab.type(field("rewrite", "price < 30", "Comparison"), "IS NOT NULL")
  tab.click(css(".aside .primary"))
  expect tab.texts(css("[aria-selected=true] .topic")) == ["Sandbox"]
}

test "each exercise has its own work, its own undo and its own hint" {
  tab = open_tab("/")
  pick(tab, "menu-rewrite", "Wrap in NOT")
  tab.click("Hint")
  expect tab.count(css(".hint")) == 1

  open_exercise(tab, "NOT IN")
  expect tab.is_disabled("Undo") and tab.count(css(".hint")) == 0

  open_exercise(tab, "Every price")
  expect sql_of(tab, "rewrite") == "WHERE NOT (rating >= 4)" and tab.is_enabled("Undo")
}

test "the original can be edited only in the sandbox" {
  tab = open_tab("/")
  expect tab.count(css(".side-original select")) == 0
  expect not tab.is_visible("Type SQL for the original")

  tab.click("Edit in sandbox")
  expect tab.is_visible("Type SQL for the original") and tab.is_focused(css("#brief"))
  pick(tab, "menu-original-1", "Delete")
  expect sql_of(tab, "original") == "WHERE rating >= 4" and headline(tab) == "Equivalent"
}

test "in the sandbox, the rewrite follows the original until it's changed" {
  tab = open_sandbox()
  pick(tab, "menu-original-0-1", "Delete")
  expect sql_of(tab, "rewrite") == "WHERE NOT (price > 20)"

  pick(tab, "menu-rewrite", "Push NOT into the test")
  pick(tab, "menu-original", "Remove this NOT")
  expect sql_of(tab, "rewrite") == "WHERE price <= 20"
}

test "Restart asks first in the sandbox, and declining changes nothing" {
  set_time_limit(120s)
  tab = open_sandbox()
  type_sql(tab, "original", "stock > 7 and price < 3")
  saved = tab.stored(:local, "notebook")

  tab.click("Restart")
  expect tab.count(css("dialog")) == 1
  if each(true, false) { tab.click("Keep my work") } else { tab.press("escape") }
  expect sql_of(tab, "original") == "WHERE stock > 7 AND price < 3"
  expect tab.stored(:local, "notebook") == saved

  tab.click("Restart")
  tab.click("Replace it")
  expect sql_of(tab, "original") == "WHERE NOT (price > 20 AND (rating < 3 OR stock = 0))"
  tab.click("Undo")
  expect sql_of(tab, "original") == "WHERE stock > 7 AND price < 3"
}

test "the primer has SQL's truth tables" {
  tab = open_tab("/")
  tab.click("How NULL works")
  expect tab.texts(css("table[aria-label=AND] td")).join(" ")
    == "TRUE UNKNOWN FALSE UNKNOWN UNKNOWN FALSE FALSE FALSE FALSE"
  expect tab.texts(css("table[aria-label=OR] td")).join(" ")
    == "TRUE TRUE TRUE TRUE UNKNOWN UNKNOWN TRUE UNKNOWN FALSE"
  expect tab.texts(css("table[aria-label=Negations] td")).join(" ")
    == "FALSE FALSE UNKNOWN TRUE TRUE TRUE"
  tab.click("Got it")
  expect tab.count(css("table")) == 0
}
