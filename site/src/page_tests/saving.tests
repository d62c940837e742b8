import test_tabs { BrowserTab, css, open_tab }
import ../drafts { Draft }
import ./driver {
  copied_query, depends, headline, link, open_exercise, open_sandbox, open_saved, open_with_table,
  pick, reopen_with, saved_staff, spoiled, sql_of, staff, step_titles, table_of, ticks, type_sql,
}

with test_tabs

test "the open exercise, its steps and its tick outlast a reload" {
  tab = open_tab("/")
  open_exercise(tab, "Push the NOT")
  pick(tab, "menu-rewrite", "Push every NOT all the way in")
  tab.reload()
  expect sql_of(tab, "rewrite") == "WHERE price <= 50 AND (rating >= 3 OR stock = 0)"
  expect tab.count(css(".trail li")) == 2 and tab.count(css(".solved")) == 1
}

test "a sandbox that was saved without is_detached is read, and still follows its original" {
  filter = `{"compare":["stock","equal",1]}`
  bench = `{"original":F,"earlier":[],"latest":{"cause":"start","filter":F}}`.replace("F", filter)
  tab = open_saved(`{"benches":[["sandbox",B]],"solved":[]}`.replace("B", bench))
  open_exercise(tab, "Sandbox")
  pick(tab, "menu-original", "Wrap in NOT")
  expect sql_of(tab, "rewrite") == "WHERE NOT (stock = 1)"
}

test "two tabs share their work, and Undo in one can't erase the other's" {
  (first, second) = (open_tab("/"), open_tab("/"))
  pick(first, "menu-rewrite", "Wrap in NOT")
  pick(second, "menu-rewrite", "Push NOT into the test")
  open_exercise(second, "Sandbox")
  expect sql_of(first, "rewrite") == "WHERE rating < 4" and first.is_disabled("Undo")
}

test "the lab still works when its storage is damaged" {
  tab = open_saved("[oops")
  pick(tab, "menu-rewrite", "Wrap in NOT")
  expect sql_of(tab, "rewrite") == "WHERE NOT (rating >= 4)"
}

test "saved work is set aside if a constant in it has too many digits" {
  (constant, shown) =
    each(("999999999", "NOT (rating >= 99999999.9)"), ("1000000000", "rating >= 4"))
  tab = open_tab("/")
  pick(tab, "menu-rewrite", "Wrap in NOT")
  negated = `"negation":{"compare":["rating","at_least",`
  reopen_with(tab, spoiled(tab, "{negated}40", "{negated}{constant}"))
  expect sql_of(tab, "rewrite") == "WHERE {shown}"
}

test "the lab still works when its storage is full" {
  tab = open_tab("/")
  tab.set_storage_full(true)
  open_exercise(tab, "NOT IN")
  pick(tab, "menu-rewrite", "Wrap in NOT")
  pick(tab, "menu-rewrite", "Push NOT into the test")
  expect sql_of(tab, "rewrite") == "WHERE stock = 0"
  tab.click("Undo")
  expect sql_of(tab, "rewrite") == "WHERE NOT (stock <> 0)"
}

test "a copied link opens both filters in a friend's sandbox, just once" {
  tab = open_tab("/")
  query = copied_query(tab)

  friend = open_tab("/?{query}", browser: "friend")
  expect friend.texts(css("[aria-selected=true] .topic")) == ["Sandbox"]
  expect sql_of(friend, "original") == "WHERE rating >= 4 AND (price <= 20 OR price > 20)"
  pick(friend, "menu-rewrite", "Wrap in NOT")
  friend.reload()
  expect sql_of(friend, "rewrite") == "WHERE NOT (rating >= 4)"
}

test "a copied link carries every kind of part, each on its own side" {
  original = "(price <> -0.05 OR rating IS NULL) AND NOT (stock <= NULL)"
  rewrite = "(rating = 4.5 AND FALSE) IS NOT TRUE OR stock IS NOT NULL"
  tab = open_tab(link(original, rewrite))
  query = copied_query(tab)

  friend = open_tab("/?{query}", browser: "friend")
  expect friend.texts(css(".sql")) == ["WHERE {original}", "WHERE {rewrite}"]
}

// A test can't serve the site from a folder, so these paths stand in for one.
test "a link leaves the page at its own path, for a reload and for the next link" {
  path = each("/", "/index.html", "/sql%20lab.html")
  tab = open_tab(path + each("?original=TRUE&rewrite=FALSE", "?original=TRUE"))
  expect tab.address() == path
  tab.click("Copy link")
  expect (tab.copied() else "").starts_with("https://page.test{path}?")
}

test "Undo brings back the sandbox that a link replaced" {
  tab = open_tab("/?original=TRUE&rewrite=FALSE")
  expect tab.texts(css(".tally")) == ["1 counterexample in 1 row"]
  tab.click("Undo")
  expect sql_of(tab, "original") == "WHERE NOT (price > 20 AND (rating < 3 OR stock = 0))"
}

test "a link asks before it replaces the student's own sandbox" {
  tab = open_sandbox()
  pick(tab, "menu-original", "Remove this NOT")
  own = sql_of(tab, "original")

  visitor = open_tab(link("stock > 1", "stock > 2"))
  expect sql_of(tab, "original") == own

  visitor.click("Keep my work")
  visitor.reload()
  expect sql_of(tab, "original") == own and visitor.count(css("dialog")) == 0

  visitor.visit(link("stock > 1", "stock > 2"))
  visitor.click("Replace it")
  expect sql_of(visitor, "original") == "WHERE stock > 1"
  visitor.click("Undo")
  expect sql_of(tab, "original") == own
}

test "a broken link says so, and changes nothing" {
  tab = open_tab(each("/?original=TRUE", "/?rewrite=TRUE", "/?original=TRUE&rewrite=price"))
  expect tab.has_text(css(".toast"), "couldn't be read")
  expect sql_of(tab, "rewrite") == "WHERE rating >= 4"
}

test "a copied link that has lost its last character isn't opened as another filter" {
  tab = open_tab(link("NOT price > 20", "price <= 20"))
  query = copied_query(tab)

  friend = open_tab("/?{query[..query.size - 1]}", browser: "friend")
  expect sql_of(friend, "rewrite") == "WHERE rating >= 4"
  expect friend.has_text(css(".toast"), "cut short")
}

fn wide(tests: Size) -> Text { List.filled(tests, "TRUE").join(" OR ") }

// Groups are the parts that nest deepest when they're saved.
fn deep(levels: Size) -> Text {
  "TRUE OR (".repeat(levels - 2) + "TRUE OR price <> -1.5" + ")".repeat(levels - 2)
}

test "filters at the size limit open from a link, and outlast a reload" {
  tab = open_tab(link(wide(16), deep(8)))
  tab.reload()
  expect sql_of(tab, "original") == "WHERE {wide(16)}"
  expect sql_of(tab, "rewrite") == "WHERE {deep(8)}"
}

test "a link is refused if either filter is past the size limit" {
  large = each(wide(17), deep(9))
  tab = open_tab(each(link(large, "TRUE"), link("TRUE", large)))
  expect tab.has_text(css(".toast"), "couldn't be read")

  open_exercise(tab, "Sandbox")
  expect sql_of(tab, "rewrite") == "WHERE NOT (price > 20 AND (rating < 3 OR stock = 0))"
}

// The page saved this before it kept a mistake as a step of its own.
const older_save: Str = embed "../golden/saved_before_runs.json"

test "an older page's work opens with all its steps and ticks, and no edit overwrites them" {
  tab = open_saved(older_save)
  expect tab.texts(css(".trail p")) == ["rating >= 4", "NOT (rating >= 4)"]
  expect ticks(tab) == ["Push the NOT"] and tab.count(css(".toast")) == 0

  open_exercise(tab, "Push the NOT")
  expect step_titles(tab) == ["Start", "Push every NOT all the way in"]

  open_exercise(tab, "Sandbox")
  pick(tab, "menu-rewrite", "Delete")
  expect tab.texts(css(".trail p"))[1..] == ["price > 20 AND (rating < 3 OR stock = 0)", "TRUE"]
}

const awkward_test = "status = 'A&b -- (c)'"

fn tab_with_own_table() -> BrowserTab {
  tab = open_with_table([
    Draft { name: "age", is_required: true, lowest: "0", highest: "120" },
    Draft { name: "status", kind: :text },
  ])
  type_sql(tab, "original", "{awkward_test} AND age >= 0")
  type_sql(tab, "rewrite", awkward_test)
  tab
}

test "a reload and a copied link both keep the table, the filters and the verdict" {
  set_time_limit(120s)
  own = tab_with_own_table()
  friend = open_tab("/?{copied_query(own)}", browser: "friend")
  own.reload()

  for tab in [own, friend] {
    expect table_of(tab) == ["age: whole number, NOT NULL, 0 to 120", "status: text"]
    expect tab.texts(css(".sql")) == ["WHERE {awkward_test} AND age >= 0", "WHERE {awkward_test}"]
    expect headline(tab) == "Equivalent" and depends(tab) and tab.count(css(".toast")) == 0
  }
}

test "a link is refused if its table is bad, or if it's cut short in the table or in a text" {
  set_time_limit(120s)
  query = copied_query(tab_with_own_table())
  bad_queries: List<Text> = [
    query.replace("lowest%22%3A0", "lowest%22%3A200"),
    query.replace("lowest", "least"),
    query.replace("age", "2nd"),
    query[..20],
    query.strip_suffix("%27%29") else panic("it ends with a text"),
  ]

  for bad in bad_queries {
    friend = open_tab("/?{bad}", browser: "friend")
    expect friend.has_text(css(".toast"), "couldn't be read")
    open_exercise(friend, "Sandbox")
    expect friend.is_disabled("Restart")
  }
}

test "a bad table in storage costs only the sandbox, which a notice names" {
  set_time_limit(120s)
  tab = tab_with_own_table()
  open_exercise(tab, "Every price")
  pick(tab, "menu-rewrite", "Wrap in NOT")
  reopen_with(tab, spoiled(tab, `"lowest":0`, `"lowest":200`))

  expect tab.has_text(css(".toast"), "The saved work for “Sandbox” couldn't be read")
  expect sql_of(tab, "rewrite") == "WHERE NOT (rating >= 4)"
  open_exercise(tab, "Sandbox")
  expect tab.is_disabled("Restart")
}

// The page saved this work, and copied this link to it, before the sandbox had a table.
const save_before_tables: Str = embed "../golden/saved_before_tables.json"

const link_before_tables = "/?original=%28stock%20%3E%200%20AND%20price%20%3C%2015%29%20OR%20%28"
  + "rating%20%3E%3D%204.5%20AND%20stock%20%3E%200%29&rewrite=%28%28stock%20%3E%200%20AND%20price%20"
  + "%3C%2015%29%20OR%20%28stock%20%3E%200%20AND%20rating%20%3E%3D%204.5%29%29"

test "an older page's link and saved work open with the shop's table, and no notice" {
  is_link = each(true, false)
  tab = if is_link { open_tab(link_before_tables) } else { open_saved(save_before_tables) }
  open_exercise(tab, "Sandbox")

  expect table_of(tab) == ["price: two decimals", "rating: one decimal", "stock: whole number"]
  expect sql_of(tab, "rewrite")
    == "WHERE (stock > 0 AND price < 15) OR (stock > 0 AND rating >= 4.5)"
  expect tab.count(css(".toast")) == 0
}

// The page copied this link when it saved `saved_staff`.
const link_to_staff: Str = embed "../golden/link_to_staff.txt"

test "the same actions give exactly the text and the link that were recorded" {
  set_time_limit(120s)
  tab = open_with_table(staff)
  original = "(status = 'open' AND salary > 10.5) OR (status = 'open' AND salary > 20)"
  type_sql(tab, "original", original)
  pick(tab, "menu-rewrite", "Factor out status = 'open'")
  pick(tab, "menu-rewrite-1", "Combine the tests of salary")
  expect sql_of(tab, "rewrite") == "WHERE status = 'open' AND salary > 10.5"

  type_sql(tab, "rewrite", "salary > 10.5 AND status = 'open'")
  tab.click("Copy link")
  expect tab.stored(:local, "notebook") == saved_staff and tab.copied() == link_to_staff
}

test "the recorded text opens with its table, all its steps and no notice" {
  tab = open_saved(saved_staff)
  open_exercise(tab, "Sandbox")
  expect table_of(tab) == [
    "status: text",
    "age: whole number, NOT NULL, 18 to 120",
    "weight: one decimal",
    "salary: two decimals",
  ]
  expect step_titles(tab)
    == ["Start", "Factor out status = 'open'", "Combine the tests of salary", "Typed SQL"]
  expect sql_of(tab, "rewrite") == "WHERE salary > 10.5 AND status = 'open'"
  expect headline(tab) == "Equivalent" and tab.count(css(".toast")) == 0
}
