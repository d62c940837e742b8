// The page as a whole. page_tests/ has a file for each of its subjects.
import test_tabs { css, open_tab }
import ./drafts { Draft }
import ./page_tests/driver { headline, link_with_table, open_sandbox, type_both, type_sql, witness }

with test_tabs

test "the page opens on a counterexample, marked on both trees" {
  tab = open_tab("/")
  expect tab.is_visible("Not equivalent, but only when a value is missing")
  expect witness(tab) == ["NULL", "4", "5"]
  expect tab.texts(css("[aria-label=Original] .truth"))
    == ["UNKNOWN", "TRUE", "UNKNOWN", "UNKNOWN", "UNKNOWN"]
  expect tab.texts(css("[aria-label=Rewrite] .truth")) == ["TRUE"]
  expect tab.texts(css(".fate")) == ["drops the row", "keeps the row"]
}

test "the example in README.md works as it's shown" {
  set_time_limit(120s)
  tab = open_sandbox()
  type_both(tab, "stock > 0 AND (price <= 20 OR price > 20)", "stock > 0")
  expect headline(tab) == "Not equivalent, but only when a value is missing"
  expect tab.texts(css(".witness dt")) == ["price", "rating", "stock"]
  expect witness(tab) == ["NULL", "4", "1"]
  expect tab.texts(css(".side-original .test .truth")) == ["TRUE", "UNKNOWN", "UNKNOWN"]
  expect tab.texts(css(".fate")) == ["drops the row", "keeps the row"]

  type_sql(tab, "rewrite", "stock > 0 AND price IS NOT NULL")
  expect headline(tab) == "Equivalent, but don't negate them"
  expect tab.has_text(css(".finding"), "the original is UNKNOWN and the rewrite is FALSE")
}

test "no run of clicks and typing makes the page panic" {
  set_time_limit(180s)
  tab = open_sandbox()
  tab.run_random_steps(80)
}

test "no run of clicks and typing makes the page panic on a table of one's own" {
  set_time_limit(180s)
  columns = [
    Draft { name: "status", kind: :text },
    Draft { name: "age", is_required: true, lowest: "18" },
  ]
  tab = open_tab(link_with_table(columns, "NOT (status = 'a' OR age < 20)", "status <> ''"))
  tab.run_random_steps(60)
}
