// The map of every row tried, and its tally.
import test_tabs { css, open_tab }
import ../drafts { Draft }
import ./driver { link_with_table, open_with_table, type_both, type_sql, witness }

with test_tabs

test "the map has both answers for every row, and a tile marks its row on the trees" {
  tab = open_tab("/")
  expect tab.texts(css(".tally")) == ["2 counterexamples in 16 rows"]
  expect tab.texts(css(".top-label")) == ["NULL", "19", "20", "21"]
  expect tab.texts(css(".side-label")) == ["price", "rating NULL", "3", "4", "5"]
  expect tab.texts(css(".layer .half")).chunks(8).map(line => line.join(""))
    == ["????????", "FFFFFFFF", "?TTTTTTT", "?TTTTTTT"]
  expect tab.count(css(".layer .counterexample")) == 2

  tab.click("price 20, rating 3, stock 5: original FALSE, rewrite FALSE")
  expect tab.texts(css(".side-original .truth")) == ["FALSE", "FALSE", "TRUE", "TRUE", "FALSE"]
  expect tab.texts(css(".tile[aria-pressed=true] .half")) == ["F", "F"]
}

test "a third column gives the map a layer for each of its samples" {
  tab = open_tab("/?original=stock>0&rewrite=price IS NULL OR rating IS NULL".replace(" ", "%20"))
  expect tab.texts(css("figcaption")) == ["rating NULL", "rating 4"]
  expect tab.texts(css(".layer .half")).chunks(8).map(line => line.join(""))
    == ["?TFTFTTT", "?TFTFTTT", "?TFTFTTT", "?FFFFFTF"]
}

test "a crowded map shows the layer that has the marked row" {
  set_time_limit(120s)
  tab = open_tab("/")
  type_sql(tab, "rewrite", "price IN (1, 2, 3, 4) OR rating IN (1, 2, 3) OR stock IN (10, 20)")
  expect tab.has_text(css(".tally"), "in 720 rows")
  expect tab.count(css(".layer .tile")) == 120
  tab.click("Try stock 15")
  expect tab.texts(css("figcaption")) == ["stock 15"]
  expect tab.count(css(".tile[aria-pressed=true]")) == 1
}

test "the map shows the marked row's value of a fourth column" {
  set_time_limit(240s)
  tab = open_with_table(["a", "b", "c", "d"].map(name => Draft { name }))
  type_both(tab, "a > 1 AND b > 1 AND c > 1 AND d > 1", "a > 1 AND b > 1 AND c > 1 AND d >= 1")
  expect witness(tab) == ["2", "2", "2", "1"]
  expect tab.texts(css(".tally")) == ["1 counterexample in 256 rows"]
  expect tab.texts(css("figcaption")) == ["c NULL, d 1", "c 0, d 1", "c 1, d 1", "c 2, d 1"]
  expect tab.attribute(css(".layer .counterexample[aria-pressed=true]"), "aria-label")
    == "a 2, b 2, c 2, d 1: original FALSE, rewrite TRUE"

  tab.click("Try d NULL")
  expect tab.texts(css("figcaption"))[0] == "c NULL, d NULL"
  expect tab.count(css(".layer .tile")) == 64 and tab.count(css(".layer .counterexample")) == 0
}

test "a crowded map of four columns draws one layer, and says how to see the others" {
  original = "a IN (1, 3, 5, 7) AND b IN (1, 3, 5, 7) AND c IN (1, 3, 5) AND d IS NULL"
  columns = ["a", "b", "c", "d"].map(name => Draft { name })
  tab = open_tab(link_with_table(columns, original, "FALSE"))
  expect witness(tab) == ["1", "1", "1", "NULL"]
  expect tab.texts(css(".tally")) == ["48 counterexamples in 1,600 rows"]
  expect tab.texts(css("figcaption")) == ["c 1, d NULL"]
  expect tab.count(css(".layer .tile")) == 100 and tab.count(css(".layer .counterexample")) == 16
  expect tab.is_visible("That's too many to draw at once. Pick another c to see its layer.")
  expect tab.is_visible("These rows all have the same d. Pick another to see its rows.")

  tab.click("Try c 2")
  expect tab.texts(css("figcaption")) == ["c 2, d NULL"]
  expect tab.count(css(".layer .tile")) == 100 and tab.count(css(".layer .counterexample")) == 0
}

test "the map names a column that's tested, though its rules leave it one value" {
  set_time_limit(240s)
  tab = open_with_table([
    Draft { name: "a" },
    Draft { name: "b", is_required: true, lowest: "4", highest: "4" },
  ])
  type_sql(tab, "original", "b = 4")
  expect tab.texts(css(".side-label"))[0] == "b" and tab.texts(css(".top-label")) == ["4"]
}

test "the largest filters are checked, down to their last sample" {
  set_time_limit(120s)
  original = "price IN (1,3,5,7,9,11) OR rating IN (1,3,5,7,9) OR stock IN (1,3,5,7,9)"
  rewrite =
    "price IN (21,23,25,27,29) OR rating IN (21,23,25,27,29,31) OR stock IN (21,23,25,27,29)"
  tab = open_tab("/?original={original}&rewrite={rewrite}".replace(" ", "%20"))

  // There are 24 × 24 × 22 rows. The original drops 18 × 19 × 17 of them, the rewrite drops as
  // many, and 13 × 13 × 12 are dropped by both.
  expect tab.texts(css(".tally")) == ["7,572 counterexamples in 12,672 rows"]
}

test "the largest filters on four columns are checked, down to their last sample" {
  set_time_limit(120s)
  names: List<Text> = ["a", "b", "c", "d"]
  original = names.map(name => "{name} IN (1, 3, 5, 7)").join(" OR ")
  rewrite = names.map(name => "{name} IN (21, 23, 25, 27)").join(" OR ")
  tab = open_tab(link_with_table(names.map(name => Draft { name }), original, rewrite))

  // There are 18⁴ rows. Each filter drops 14⁴ of them, and 10⁴ are dropped by both.
  expect tab.texts(css(".tally")) == ["56,832 counterexamples in 104,976 rows"]
}
