// Ctrl+Z and Ctrl+Shift+Z in a constant's field.
import test_tabs { BrowserTab, css, open_tab }
import ./driver { headline, link, pick, sql_of }

with test_tabs

fn constant() -> Text { css(".side-rewrite [aria-label=Constant]") }

// Asking for the layout moves a test to Chromium, whose fields have an undo of their own.
fn open_in_chromium() -> BrowserTab {
  tab = open_tab(link("price > 10", "price > 10"))
  _ = tab.bounding_box(constant())
  tab
}

fn steps(tab: BrowserTab) -> List<Text> { tab.texts(css(".trail strong")) }

test "after Enter, the keys undo and redo the edit, and the field shows the result" {
  set_time_limit(120s)
  tab = open_in_chromium()
  tab.type(constant(), "15")
  tab.press("enter")
  expect headline(tab).starts_with("Not equivalent") and steps(tab) == ["Start", "Edited freely"]

  tab.press("control+z")
  expect tab.value(constant()) == "10" and sql_of(tab, "rewrite") == "WHERE price > 10"
  expect headline(tab) == "Equivalent" and steps(tab) == ["Start"]

  tab.press("control+shift+z")
  expect tab.value(constant()) == "15" and steps(tab) == ["Start", "Edited freely"]

  tab.press("control+z")
  tab.press("tab")
  expect steps(tab) == ["Start"] and tab.is_enabled("Redo")
}

test "before Enter, Ctrl+Z takes back only the typing" {
  set_time_limit(120s)
  tab = open_in_chromium()
  pick(tab, "menu-rewrite", "Wrap in NOT")
  tab.type(constant(), "15")
  tab.press("control+z")
  expect tab.value(constant()) == "10"
  expect sql_of(tab, "rewrite") == "WHERE NOT (price > 10)" and steps(tab).size == 2
}
