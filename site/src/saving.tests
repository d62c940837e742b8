import test_tabs { css, open_blank_tab, open_tab }
import ./driver { link, open_exercise, pick, sql_of }

with test_tabs

test "the open exercise, its steps and its tick outlast a reload" {
  tab = open_tab("/")
  open_exercise(tab, "Push the NOT")
  pick(tab, "menu-rewrite", "Push every NOT all the way in")
  tab.reload()
  expect sql_of(tab, "rewrite") == "WHERE price <= 50 AND (rating >= 3 OR stock = 0)"
  expect tab.count(css(".trail li")) == 2 and tab.count(css(".solved")) == 1
}

test "a sandbox that was saved without is_detached is read, and still follows its original" {
  filter = `{"compare":["stock","equal",1]}`
  bench = `{"original":F,"earlier":[],"latest":{"cause":"start","filter":F}}`.replace("F", filter)
  tab = open_blank_tab()
  tab.store(:local, "notebook", `{"benches":[["sandbox",B]],"solved":[]}`.replace("B", bench))
  tab.visit("/")
  open_exercise(tab, "Sandbox")
  pick(tab, "menu-original", "Wrap in NOT")
  expect sql_of(tab, "rewrite") == "WHERE NOT (stock = 1)"
}

test "two tabs share their work, and Undo in one can't erase the other's" {
  (first, second) = (open_tab("/"), open_tab("/"))
  pick(first, "menu-rewrite", "Wrap in NOT")
  pick(second, "menu-rewrite", "Push NOT into the test")
  open_exercise(second, "Sandbox")
  expect sql_of(first, "rewrite") == "WHERE rating < 4" and first.is_disabled("Undo")
}

test "the lab still works when its storage is damaged" {
  tab = open_blank_tab()
  tab.store(:local, "notebook", "[oops")
  tab.visit("/")
  pick(tab, "menu-rewrite", "Wrap in NOT")
  expect sql_of(tab, "rewrite") == "WHERE NOT (rating >= 4)"
}

test "saved work is set aside if a constant in it has too many digits" {
  (constant, shown) =
    each(("999999999", "NOT (rating >= 99999999.9)"), ("1000000000", "rating >= 4"))
  tab = open_tab("/")
  pick(tab, "menu-rewrite", "Wrap in NOT")
  saved = tab.stored(:local, "notebook") else panic("nothing was saved")
  negated = `"negation":{"compare":["rating","at_least",`
  tab.store(:local, "notebook", saved.replace("{negated}40", "{negated}{constant}"))
  tab.reload()
  expect sql_of(tab, "rewrite") == "WHERE {shown}"
}

test "the lab still works when its storage is full" {
  tab = open_tab("/")
  tab.set_storage_full(true)
  open_exercise(tab, "NOT IN")
  pick(tab, "menu-rewrite", "Wrap in NOT")
  pick(tab, "menu-rewrite", "Push NOT into the test")
  expect sql_of(tab, "rewrite") == "WHERE stock = 0"
  tab.click("Undo")
  expect sql_of(tab, "rewrite") == "WHERE NOT (stock <> 0)"
}

test "a copied link opens both filters in a friend's sandbox, just once" {
  tab = open_tab("/")
  tab.click("Copy link")
  (_, some(query)) = (tab.copied() else "").cut('?') else panic("no link was copied")

  friend = open_tab("/?{query}", browser: "friend")
  expect friend.texts(css("[aria-selected=true] .topic")) == ["Sandbox"]
  expect sql_of(friend, "original") == "WHERE rating >= 4 AND (price <= 20 OR price > 20)"
  pick(friend, "menu-rewrite", "Wrap in NOT")
  friend.reload()
  expect sql_of(friend, "rewrite") == "WHERE NOT (rating >= 4)"
}

test "a copied link carries every kind of part, each on its own side" {
  original = "(price <> -0.05 OR rating IS NULL) AND NOT (stock <= NULL)"
  rewrite = "(rating = 4.5 AND FALSE) IS NOT TRUE OR stock IS NOT NULL"
  tab = open_tab(link(original, rewrite))
  tab.click("Copy link")
  (_, some(query)) = (tab.copied() else "").cut('?') else panic("no link was copied")

  friend = open_tab("/?{query}", browser: "friend")
  expect friend.texts(css(".sql")) == ["WHERE {original}", "WHERE {rewrite}"]
}

// A test can't serve the site from a folder, so these paths stand in for one.
test "a link leaves the page at its own path, for a reload and for the next link" {
  path = each("/", "/index.html", "/sql%20lab.html")
  tab = open_tab(path + each("?original=TRUE&rewrite=FALSE", "?original=TRUE"))
  expect tab.address() == path
  tab.click("Copy link")
  expect (tab.copied() else "").starts_with("https://page.test{path}?")
}

test "Undo brings back the sandbox that a link replaced" {
  tab = open_tab("/?original=TRUE&rewrite=FALSE")
  expect tab.texts(css(".tally")) == ["1 counterexample in 1 row"]
  tab.click("Undo")
  expect sql_of(tab, "original") == "WHERE NOT (price > 20 AND (rating < 3 OR stock = 0))"
}

test "a link asks before it replaces the student's own sandbox" {
  tab = open_tab("/")
  open_exercise(tab, "Sandbox")
  pick(tab, "menu-original", "Remove this NOT")
  own = sql_of(tab, "original")

  visitor = open_tab(link("stock > 1", "stock > 2"))
  expect sql_of(tab, "original") == own

  visitor.click("Keep my work")
  visitor.reload()
  expect sql_of(tab, "original") == own and visitor.count(css("dialog")) == 0

  visitor.visit(link("stock > 1", "stock > 2"))
  visitor.click("Replace it")
  expect sql_of(visitor, "original") == "WHERE stock > 1"
  visitor.click("Undo")
  expect sql_of(tab, "original") == own
}

test "a broken link says so, and changes nothing" {
  tab = open_tab(each("/?original=TRUE", "/?rewrite=TRUE", "/?original=TRUE&rewrite=price"))
  expect tab.has_text(css(".toast"), "couldn't be read")
  expect sql_of(tab, "rewrite") == "WHERE rating >= 4"
}

test "a copied link that has lost its last character isn't opened as another filter" {
  tab = open_tab(link("NOT price > 20", "price <= 20"))
  tab.click("Copy link")
  (_, some(query)) = (tab.copied() else "").cut('?') else panic("no link was copied")

  friend = open_tab("/?{query[..query.size - 1]}", browser: "friend")
  expect sql_of(friend, "rewrite") == "WHERE rating >= 4"
  expect friend.has_text(css(".toast"), "cut short")
}

fn wide(tests: Size) -> Text { List.filled(tests, "TRUE").join(" OR ") }

// Groups are the parts that nest deepest when they're saved.
fn deep(levels: Size) -> Text {
  "TRUE OR (".repeat(levels - 2) + "TRUE OR price <> -1.5" + ")".repeat(levels - 2)
}

test "filters at the size limit open from a link, and outlast a reload" {
  tab = open_tab(link(wide(16), deep(8)))
  tab.reload()
  expect sql_of(tab, "original") == "WHERE {wide(16)}"
  expect sql_of(tab, "rewrite") == "WHERE {deep(8)}"
}

test "a link is refused if either filter is past the size limit" {
  large = each(wide(17), deep(9))
  tab = open_tab(each(link(large, "TRUE"), link("TRUE", large)))
  expect tab.has_text(css(".toast"), "couldn't be read")

  open_exercise(tab, "Sandbox")
  expect sql_of(tab, "rewrite") == "WHERE NOT (price > 20 AND (rating < 3 OR stock = 0))"
}

// The page saved this before it kept a mistake as a step of its own.
const older_save: Str = embed "golden/saved_before_runs.json"

test "an older page's work opens with all its steps and ticks, and no edit overwrites them" {
  tab = open_blank_tab()
  tab.store(:local, "notebook", older_save)
  tab.visit("/")
  expect tab.texts(css(".trail p")) == ["rating >= 4", "NOT (rating >= 4)"]
  expect tab.texts(css(".solved + .topic")) == ["Push the NOT"] and tab.count(css(".toast")) == 0

  open_exercise(tab, "Push the NOT")
  expect tab.texts(css(".trail strong")) == ["Start", "Push every NOT all the way in"]

  open_exercise(tab, "Sandbox")
  pick(tab, "menu-rewrite", "Delete")
  expect tab.texts(css(".trail p"))[1..] == ["price > 20 AND (rating < 3 OR stock = 0)", "TRUE"]
}
