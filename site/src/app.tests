import test_tabs { css, open_tab }
import ./drafts { Draft }
import ./page_tests/driver { link_with_table, open_exercise, open_sandbox, witness }

with test_tabs

test "the page opens on a counterexample, marked on both trees" {
  tab = open_tab("/")
  expect tab.is_visible("Not equivalent, but only when a value is missing")
  expect witness(tab) == ["NULL", "4", "5"]
  expect tab.texts(css("[aria-label=Original] .truth"))
    == ["UNKNOWN", "TRUE", "UNKNOWN", "UNKNOWN", "UNKNOWN"]
  expect tab.texts(css("[aria-label=Rewrite] .truth")) == ["TRUE"]
  expect tab.texts(css(".fate")) == ["drops the row", "keeps the row"]
}

test "the widest exercise fits a phone" {
  set_time_limit(120s)
  tab = open_tab("/")
  tab.resize(360, 740)
  open_exercise(tab, "The tangle")
  expect not tab.overflows_horizontally(css("html"))
  expect tab.texts(css(".side-rewrite .narrow-only")) == ["equivalent"]
}

test "no run of clicks and typing makes the page panic" {
  set_time_limit(180s)
  tab = open_sandbox()
  tab.run_random_steps(80)
}

test "the largest filters are checked, down to their last sample" {
  set_time_limit(120s)
  original = "price IN (1,3,5,7,9,11) OR rating IN (1,3,5,7,9) OR stock IN (1,3,5,7,9)"
  rewrite =
    "price IN (21,23,25,27,29) OR rating IN (21,23,25,27,29,31) OR stock IN (21,23,25,27,29)"
  tab = open_tab("/?original={original}&rewrite={rewrite}".replace(" ", "%20"))

  // There are 24 × 24 × 22 rows. The original drops 18 × 19 × 17 of them, the rewrite drops as
  // many, and 13 × 13 × 12 are dropped by both.
  expect tab.texts(css(".tally")) == ["7,572 counterexamples in 12,672 rows"]
}

test "the largest filters on four columns are checked, down to their last sample" {
  set_time_limit(120s)
  names: List<Text> = ["a", "b", "c", "d"]
  original = names.map(name => "{name} IN (1, 3, 5, 7)").join(" OR ")
  rewrite = names.map(name => "{name} IN (21, 23, 25, 27)").join(" OR ")
  tab = open_tab(link_with_table(names.map(name => Draft { name }), original, rewrite))

  // There are 18⁴ rows. Each filter drops 14⁴ of them, and 10⁴ are dropped by both.
  expect tab.texts(css(".tally")) == ["56,832 counterexamples in 104,976 rows"]
}

test "no run of clicks and typing makes the page panic on a table of one's own" {
  set_time_limit(180s)
  columns = [
    Draft { name: "status", kind: :text },
    Draft { name: "age", is_required: true, lowest: "18" },
  ]
  tab = open_tab(link_with_table(columns, "NOT (status = 'a' OR age < 20)", "status <> ''"))
  tab.run_random_steps(60)
}
