// A counterexample isn't negative where an ordinary value would do.
import test_tabs { css, open_tab }
import ../drafts { Draft }
import ./driver { link, link_with_table, witness }

with test_tabs

test "0 stands for a stretch that has it, on the number line, the map and the verdict's row" {
  (original, line, tally) = each(
    ("price < 0.99", "NULL 0 0.99 1.99", "1 counterexample in 4 rows"),
    ("price > -10 AND price < 2", "NULL -11 -10 0 2 3", "1 counterexample in 6 rows"),
    ("price > -5", "NULL -6 -5 0", "1 counterexample in 4 rows"),
  )

  tab = open_tab(link(original, "FALSE"))
  expect witness(tab)[0] == "0" and tab.texts(css(".tally")) == [tally]
  expect tab.texts(css("[aria-label='Values of price'] .value")).join(" ") == line
  expect tab.name_of(css(".tile[aria-pressed=true]")).starts_with("price 0, ")
}

test "only the column that has to be negative is" {
  tab = open_tab(link("price < 0.99 AND rating < 0.5 AND stock < 0", "FALSE"))
  expect witness(tab) == ["0", "0", "-1"]
}

test "a value stays if it isn't negative, or if 0 is out of its stretch or its range" {
  expect witness(open_tab(link("price < 10", "FALSE"), browser: "a"))[0] == "9"
  expect witness(open_tab(link("stock < 0", "stock IS NULL"), browser: "b"))[2] == "-1"

  balance = Draft { name: "balance", kind: :two_decimals, highest: "-0.1" }
  expect witness(open_tab(link_with_table([balance], "balance < 0.25", "FALSE"))) == ["-0.75"]
}
