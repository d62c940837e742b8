// Copying a link, and opening one.
import test_tabs { css, open_tab }
import ./driver {
  copied_query, link, open_exercise, open_sandbox, pick, sql_of, tab_with_own_table,
}

with test_tabs

test "a copied link opens both filters in a friend's sandbox, just once" {
  tab = open_tab("/")
  query = copied_query(tab)

  friend = open_tab("/?{query}", browser: "friend")
  expect friend.texts(css("[aria-selected=true] .topic")) == ["Sandbox"]
  expect sql_of(friend, "original") == "WHERE rating >= 4 AND (price <= 20 OR price > 20)"
  pick(friend, "menu-rewrite", "Wrap in NOT")
  friend.reload()
  expect sql_of(friend, "rewrite") == "WHERE NOT (rating >= 4)"
}

test "a copied link carries every kind of part, each on its own side" {
  original = "(price <> -0.05 OR rating IS NULL) AND NOT (stock <= NULL)"
  rewrite = "(rating = 4.5 AND FALSE) IS NOT TRUE OR stock IS NOT NULL"
  tab = open_tab(link(original, rewrite))
  query = copied_query(tab)

  friend = open_tab("/?{query}", browser: "friend")
  expect friend.texts(css(".sql")) == ["WHERE {original}", "WHERE {rewrite}"]
}

// A test can't serve the site from a folder, so these paths stand in for one.
test "a link leaves the page at its own path, for a reload and for the next link" {
  path = each("/", "/index.html", "/sql%20lab.html")
  tab = open_tab(path + each("?original=TRUE&rewrite=FALSE", "?original=TRUE"))
  expect tab.address() == path
  tab.click("Copy link")
  expect (tab.copied() else "").starts_with("https://page.test{path}?")
}

test "Undo brings back the sandbox that a link replaced" {
  tab = open_tab("/?original=TRUE&rewrite=FALSE")
  expect tab.texts(css(".tally")) == ["1 counterexample in 1 row"]
  tab.click("Undo")
  expect sql_of(tab, "original") == "WHERE NOT (price > 20 AND (rating < 3 OR stock = 0))"
}

test "a link asks before it replaces the student's own sandbox" {
  tab = open_sandbox()
  pick(tab, "menu-original", "Remove this NOT")
  own = sql_of(tab, "original")

  visitor = open_tab(link("stock > 1", "stock > 2"))
  expect sql_of(tab, "original") == own

  visitor.click("Keep my work")
  visitor.reload()
  expect sql_of(tab, "original") == own and visitor.count(css("dialog")) == 0

  visitor.visit(link("stock > 1", "stock > 2"))
  visitor.click("Replace it")
  expect sql_of(visitor, "original") == "WHERE stock > 1"
  visitor.click("Undo")
  expect sql_of(tab, "original") == own
}

test "a broken link says so, and changes nothing" {
  tab = open_tab(each("/?original=TRUE", "/?rewrite=TRUE", "/?original=TRUE&rewrite=price"))
  expect tab.has_text(css(".toast"), "couldn't be read")
  expect sql_of(tab, "rewrite") == "WHERE rating >= 4"
}

test "a copied link that has lost its last character isn't opened as another filter" {
  tab = open_tab(link("NOT price > 20", "price <= 20"))
  query = copied_query(tab)

  friend = open_tab("/?{query[..query.size - 1]}", browser: "friend")
  expect sql_of(friend, "rewrite") == "WHERE rating >= 4"
  expect friend.has_text(css(".toast"), "cut short")
}

fn wide(tests: Size) -> Text { List.filled(tests, "TRUE").join(" OR ") }

// Groups are the parts that nest deepest when they're saved.
fn deep(levels: Size) -> Text {
  "TRUE OR (".repeat(levels - 2) + "TRUE OR price <> -1.5" + ")".repeat(levels - 2)
}

test "filters at the size limit open from a link, and outlast a reload" {
  tab = open_tab(link(wide(16), deep(8)))
  tab.reload()
  expect sql_of(tab, "original") == "WHERE {wide(16)}"
  expect sql_of(tab, "rewrite") == "WHERE {deep(8)}"
}

test "a link is refused if either filter is past the size limit" {
  large = each(wide(17), deep(9))
  tab = open_tab(each(link(large, "TRUE"), link("TRUE", large)))
  expect tab.has_text(css(".toast"), "couldn't be read")

  open_exercise(tab, "Sandbox")
  expect sql_of(tab, "rewrite") == "WHERE NOT (price > 20 AND (rating < 3 OR stock = 0))"
}

test "a link is refused if its table is bad, or if it's cut short in the table or in a text" {
  set_time_limit(120s)
  query = copied_query(tab_with_own_table())
  bad_queries: List<Text> = [
    query.replace("lowest%22%3A0", "lowest%22%3A200"),
    query.replace("lowest", "least"),
    query.replace("age", "2nd"),
    query[..20],
    query.strip_suffix("%27%29") else panic("it ends with a text"),
  ]

  for bad in bad_queries {
    friend = open_tab("/?{bad}", browser: "friend")
    expect friend.has_text(css(".toast"), "couldn't be read")
    open_exercise(friend, "Sandbox")
    expect friend.is_disabled("Restart")
  }
}
