import test_tabs { css, open_tab }
import ./driver { open_exercise }

with test_tabs

test "the page opens on a counterexample, marked on both trees" {
  tab = open_tab("/")
  expect tab.is_visible("Not equivalent, but only when a value is missing")
  expect tab.texts(css(".witness dd")) == ["NULL", "4", "5"]
  expect tab.texts(css("[aria-label=Original] .truth"))
    == ["UNKNOWN", "TRUE", "UNKNOWN", "UNKNOWN", "UNKNOWN"]
  expect tab.texts(css("[aria-label=Rewrite] .truth")) == ["TRUE"]
  expect tab.texts(css(".fate")) == ["drops the row", "keeps the row"]
}

test "the widest exercise fits a phone" {
  set_time_limit(120s)
  tab = open_tab("/")
  tab.resize(360, 740)
  open_exercise(tab, "The tangle")
  expect not tab.overflows_horizontally(css("html"))
  expect tab.texts(css(".side-rewrite .narrow-only")) == ["equivalent"]
}
