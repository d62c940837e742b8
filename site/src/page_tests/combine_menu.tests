// Combining the tests of one column from the rewrite's menus.
import test_tabs { BrowserTab, css, open_tab }
import ../drafts { Draft }
import ./driver {
  edit_table, headline, link, link_with_table, open_sandbox, pick, sql_of, step_titles, type_sql,
}

with test_tabs

fn open_on(filter: Str) -> BrowserTab {
  tab = open_sandbox()
  type_sql(tab, "original", filter)
  tab
}

// The title and the preview of each item in this menu that combines.
fn combines_in(tab: BrowserTab, menu: Str) -> List<Text> {
  tab.click(css("#{menu}"))
  expect tab.is_visible("Wrap in NOT")
  found = tab.texts(css("[aria-label^=Combine] .offer > *"))
  tab.press("escape")
  found
}

const of_price = "Combine the tests of price"
const of_stock = "Combine the tests of stock"
const of_status = "Combine the tests of status"

test "combining is previewed on the rewrite alone, and is one step and one Undo" {
  set_time_limit(120s)
  (filter, combined) = each(
    ("price > 10 AND rating < 4 AND price > 20", "price > 20 AND rating < 4"),
    ("price > 10 OR rating < 4 OR price > 20", "price > 10 OR rating < 4"),
  )

  tab = open_on(filter)
  expect combines_in(tab, "menu-original") == []
  expect combines_in(tab, "menu-rewrite") == [of_price, combined]

  pick(tab, "menu-rewrite", of_price)
  expect tab.texts(css(".sql")) == ["WHERE {filter}", "WHERE {combined}"]
  expect headline(tab) == "Equivalent"
  expect step_titles(tab) == ["Start", of_price]

  tab.click("Undo")
  expect tab.texts(css(".trail p")) == [filter] and sql_of(tab, "rewrite") == "WHERE {filter}"
}

test "a group that's left with one test becomes that test" {
  set_time_limit(120s)
  (filter, title, combined) = each(
    ("stock >= 5 AND stock <= 5", of_stock, "stock = 5"),
    ("stock < 5 OR stock > 5", of_stock, "stock <> 5"),
    ("price IS NULL OR price IS NOT NULL", of_price, "TRUE"),
  )

  tab = open_on(filter)
  pick(tab, "menu-rewrite", title)
  expect sql_of(tab, "rewrite") == "WHERE {combined}" and headline(tab) == "Equivalent"
  expect tab.count(css(".side-rewrite .gate")) == 0 and tab.is_focused(css("#menu-rewrite"))
}

test "each column has its own item, which combines all of its pairs in one step" {
  set_time_limit(120s)
  tab = open_on(
    "price > 1 AND stock < 9 AND price >= 3 AND price < 8 AND stock <= 2 AND price <> 3"
  )
  expect combines_in(tab, "menu-rewrite") == [
    of_price,
    "price > 3 AND stock < 9 AND price < 8 AND stock <= 2",
    of_stock,
    "price > 1 AND stock <= 2 AND price >= 3 AND price < 8 AND price <> 3",
  ]

  for title in [of_price, of_stock] { pick(tab, "menu-rewrite", title) }
  expect tab.texts(css(".trail p"))[1..] == [
    "price > 3 AND stock < 9 AND price < 8 AND stock <= 2",
    "price > 3 AND stock <= 2 AND price < 8",
  ]
  expect combines_in(tab, "menu-rewrite") == []
}

test "the largest group is combined in one step" {
  filter = List.filled_by(16, at => "stock > {at * 7 % 16}").join(" AND ")
  tab = open_tab(link(filter, filter))
  pick(tab, "menu-rewrite", of_stock)
  expect tab.texts(css(".trail p")) == [filter, "stock > 15"] and headline(tab) == "Equivalent"
}

test "only the group that holds a pair offers to combine it" {
  set_time_limit(120s)
  tab = open_on("rating > 4 OR (stock > 0 AND stock > 2)")
  expect combines_in(tab, "menu-rewrite") == []
  pick(tab, "menu-rewrite-1", of_stock)
  expect sql_of(tab, "rewrite") == "WHERE rating > 4 OR stock > 2"
}

test "texts are combined too" {
  set_time_limit(120s)
  tab = open_tab(link_with_table([Draft { name: "status", kind: :text }], "TRUE", "TRUE"))
  type_sql(tab, "original", "status = 'open' OR status = 'closed'")
  expect combines_in(tab, "menu-rewrite") == []
  type_sql(tab, "original", "status = 'open' OR status <> 'closed'")
  expect combines_in(tab, "menu-rewrite") == [of_status, "status <> 'closed'"]
}

test "renaming the column renames it in the step's title, which outlasts a reload" {
  filter = "status = 'open' AND status <> 'closed'"
  tab = open_tab(link_with_table([Draft { name: "status", kind: :text }], filter, filter))
  pick(tab, "menu-rewrite", of_status)
  edit_table(tab, [("Name of column 1", "state")])
  tab.reload()
  expect step_titles(tab) == ["Start", "Combine the tests of state"]
  expect tab.texts(css(".trail p"))[1] == "state = 'open'"
}

test "a column's NOT NULL and range make no more pairs" {
  filter = each("age > 9 AND age < 3", "age > 9 AND age IS NOT NULL", "age > 0 AND age < 9")
  age = Draft { name: "age", is_required: true, lowest: "1" }
  expect combines_in(open_tab(link_with_table([age], filter, filter)), "menu-rewrite") == []
}
