// The number lines, and the row that's marked on the trees.
import test_tabs { css, open_tab }
import ./driver { link, open_exercise, pick, witness }

with test_tabs

test "each number line has the missing value, the constants and the values round them" {
  tab = open_tab("/")
  expect tab.texts(css("[aria-label='Values of price'] .value")) == ["NULL", "19", "20", "21"]
  expect tab.texts(css("[aria-label='Values of price'] .stop small"))
    == ["missing", "below", "on", "above"]
  expect tab.texts(css(".stop[aria-pressed=true] .value")) == ["NULL", "4"]
}

test "another row changes the marks, but not the verdict's row" {
  tab = open_tab("/")
  tab.click("Try price 21")
  expect tab.texts(css(".side-original .truth")) == ["TRUE", "TRUE", "TRUE", "FALSE", "TRUE"]
  tab.click("Try rating NULL")
  expect tab.texts(css(".side-original .truth")) == ["UNKNOWN", "UNKNOWN", "TRUE", "FALSE", "TRUE"]
  expect tab.texts(css(".fate")) == ["drops the row", "drops the row"]
  expect witness(tab) == ["NULL", "4", "5"]

  tab.click("Mark it on the trees")
  expect tab.texts(css(".fate")) == ["drops the row", "keeps the row"]
}

test "a change that's wrong puts its counterexample on the trees, and mending it leaves that there" {
  tab = open_tab("/")
  tab.click("Try price 21")
  pick(tab, "menu-rewrite", "Add a test with AND")
  expect tab.texts(css(".stop[aria-pressed=true] .value")) == ["19", "4"]
  expect tab.texts(css(".fate")) == ["keeps the row", "drops the row"]

  tab.click("From original")
  expect tab.texts(css(".stop[aria-pressed=true] .value")) == ["19", "4"]
  expect tab.has_text(css(".finding"), "It took 16 sample rows")
}

test "an exercise opens on its own counterexample, though a row was chosen in the last one" {
  tab = open_tab("/")
  tab.click("Try price 21")
  open_exercise(tab, "Otherwise")
  expect witness(tab) == ["20", "1", "NULL"]
  expect tab.texts(css(".stop[aria-pressed=true] .value")) == ["1", "NULL"]
  expect tab.texts(css(".side-original .truth"))
    == ["UNKNOWN", "UNKNOWN", "UNKNOWN", "UNKNOWN", "TRUE"]
  expect tab.texts(css(".side-rewrite .truth")) == ["TRUE", "UNKNOWN", "TRUE"]
  expect not tab.is_visible("Mark it on the trees")
}

test "an exercise with no counterexample opens on a missing price" {
  tab = open_tab("/")
  tab.click("Try price 21")
  open_exercise(tab, "Say it once")
  expect tab.texts(css(".stop[aria-pressed=true] .value")) == ["NULL", "3.5", "1"]
}

test "Undo puts the earlier counterexample on the trees" {
  tab = open_tab("/")
  pick(tab, "menu-rewrite", "Add a test with AND")
  tab.click("Try price 21")
  tab.click("Undo")
  expect tab.texts(css(".stop[aria-pressed=true] .value")) == ["NULL", "4"]
}

test "a number line has the constants of both filters" {
  tab = open_tab("/?original=price>3&rewrite=price>=4")
  expect tab.texts(css(".stop .value")) == ["NULL", "2", "3", "3.5", "4", "5"]
  expect tab.texts(css(".stop small")) == ["missing", "below", "on", "between", "on", "above"]
  expect witness(tab)[0] == "3.5"
}

test "each box has its own words, and the color of its own value" {
  tab = open_tab("/")
  tab.click("Try price 21")
  expect tab.texts(css(".side-original .caption"))
    == ["AND", "rating >= 4", "OR", "price <= 20", "price > 20"]
  expect tab.texts(css(".side-original .is-no > * > .caption")) == ["price <= 20"]
}

test "NOT and IS NOT TRUE are told apart, by their words and by their marks for a missing value" {
  tab = open_tab(link("NOT stock > 1", "stock > 1 IS NOT TRUE"))
  expect tab.texts(css(".gate .opener")) == ["NOT", "IS NOT TRUE"]
  expect tab.texts(css(".side-original .truth")) == ["UNKNOWN", "UNKNOWN"]
  expect tab.texts(css(".side-rewrite .truth")) == ["TRUE", "UNKNOWN"]
}

test "a mark has the color of its own value, on the trees and on the map" {
  (color, word, letter) =
    each(("yes", "TRUE", "T"), ("no", "FALSE", "F"), ("unknown", "UNKNOWN", "?"))
  tab = open_tab(link("stock > 1 AND price = NULL", "TRUE"))
  expect Set.of(tab.texts(css(".truth.is-{color}"))) == Set.of([Text(word)])
  expect Set.of(tab.texts(css(".half.is-{color}"))) == Set.of([Text(letter)])
}

test "a column that's only tested for NULL is either missing or present" {
  tab = open_tab(link("stock IS NULL", "stock = NULL"))
  expect tab.texts(css(".stop small")) == ["missing", "present"]
}
