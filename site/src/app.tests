// The page as a whole. page_tests/ has a file for each of its subjects.
import test_tabs { css, open_tab }
import ./drafts { Draft }
import ./page_tests/driver { link_with_table, open_sandbox, witness }

with test_tabs

test "the page opens on a counterexample, marked on both trees" {
  tab = open_tab("/")
  expect tab.is_visible("Not equivalent, but only when a value is missing")
  expect witness(tab) == ["NULL", "4", "5"]
  expect tab.texts(css("[aria-label=Original] .truth"))
    == ["UNKNOWN", "TRUE", "UNKNOWN", "UNKNOWN", "UNKNOWN"]
  expect tab.texts(css("[aria-label=Rewrite] .truth")) == ["TRUE"]
  expect tab.texts(css(".fate")) == ["drops the row", "keeps the row"]
}

test "no run of clicks and typing makes the page panic" {
  set_time_limit(180s)
  tab = open_sandbox()
  tab.run_random_steps(80)
}

test "no run of clicks and typing makes the page panic on a table of one's own" {
  set_time_limit(180s)
  columns = [
    Draft { name: "status", kind: :text },
    Draft { name: "age", is_required: true, lowest: "18" },
  ]
  tab = open_tab(link_with_table(columns, "NOT (status = 'a' OR age < 20)", "status <> ''"))
  tab.run_random_steps(60)
}
