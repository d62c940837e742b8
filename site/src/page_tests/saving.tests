// What outlasts a reload, and what older pages saved.
import test_tabs { css, open_tab }
import ./driver {
  awkward_test, copied_query, depends, headline, open_exercise, open_saved, open_with_table, pick,
  saved_staff, shop_table, sql_of, staff, step_titles, tab_with_own_table, table_of, ticks,
  type_sql,
}

with test_tabs

test "the open exercise, its steps and its tick outlast a reload" {
  tab = open_tab("/")
  open_exercise(tab, "Push the NOT")
  pick(tab, "menu-rewrite", "Push every NOT all the way in")
  tab.reload()
  expect sql_of(tab, "rewrite") == "WHERE price <= 50 AND (rating >= 3 OR stock = 0)"
  expect tab.count(css(".trail li")) == 2 and tab.count(css(".solved")) == 1
}

test "a sandbox that was saved without is_detached is read, and still follows its original" {
  filter = `{"compare":["stock","equal",1]}`
  bench = `{"original":F,"earlier":[],"latest":{"cause":"start","filter":F}}`.replace("F", filter)
  tab = open_saved(`{"benches":[["sandbox",B]],"solved":[]}`.replace("B", bench))
  open_exercise(tab, "Sandbox")
  pick(tab, "menu-original", "Wrap in NOT")
  expect sql_of(tab, "rewrite") == "WHERE NOT (stock = 1)"
}

test "the lab still works when its storage is full" {
  tab = open_tab("/")
  tab.set_storage_full(true)
  open_exercise(tab, "NOT IN")
  pick(tab, "menu-rewrite", "Wrap in NOT")
  pick(tab, "menu-rewrite", "Push NOT into the test")
  expect sql_of(tab, "rewrite") == "WHERE stock = 0"
  tab.click("Undo")
  expect sql_of(tab, "rewrite") == "WHERE NOT (stock <> 0)"
}

// The page saved this before it kept a mistake as a step of its own.
const older_save: Str = embed "../golden/saved_before_runs.json"

test "an older page's work opens with all its steps and ticks, and no edit overwrites them" {
  tab = open_saved(older_save)
  expect tab.texts(css(".trail p")) == ["rating >= 4", "NOT (rating >= 4)"]
  expect ticks(tab) == ["Push the NOT"] and tab.count(css(".toast")) == 0

  open_exercise(tab, "Push the NOT")
  expect step_titles(tab) == ["Start", "Push every NOT all the way in"]

  open_exercise(tab, "Sandbox")
  pick(tab, "menu-rewrite", "Delete")
  expect tab.texts(css(".trail p"))[1..] == ["price > 20 AND (rating < 3 OR stock = 0)", "TRUE"]
}

test "a reload and a copied link both keep the table, the filters and the verdict" {
  set_time_limit(120s)
  own = tab_with_own_table()
  friend = open_tab("/?{copied_query(own)}", browser: "friend")
  own.reload()

  for tab in [own, friend] {
    expect table_of(tab) == ["age: whole number, NOT NULL, 0 to 120", "status: text"]
    expect tab.texts(css(".sql")) == ["WHERE {awkward_test} AND age >= 0", "WHERE {awkward_test}"]
    expect headline(tab) == "Equivalent" and depends(tab) and tab.count(css(".toast")) == 0
  }
}

// The page saved this work, and copied this link to it, before the sandbox had a table.
const save_before_tables: Str = embed "../golden/saved_before_tables.json"

const link_before_tables = "/?original=%28stock%20%3E%200%20AND%20price%20%3C%2015%29%20OR%20%28"
  + "rating%20%3E%3D%204.5%20AND%20stock%20%3E%200%29&rewrite=%28%28stock%20%3E%200%20AND%20price%20"
  + "%3C%2015%29%20OR%20%28stock%20%3E%200%20AND%20rating%20%3E%3D%204.5%29%29"

test "an older page's link and saved work open with the shop's table, and no notice" {
  is_link = each(true, false)
  tab = if is_link { open_tab(link_before_tables) } else { open_saved(save_before_tables) }
  open_exercise(tab, "Sandbox")

  expect table_of(tab) == shop_table
  expect sql_of(tab, "rewrite")
    == "WHERE (stock > 0 AND price < 15) OR (stock > 0 AND rating >= 4.5)"
  expect tab.count(css(".toast")) == 0
}

// The page copied this link when it saved `saved_staff`.
const link_to_staff: Str = embed "../golden/link_to_staff.txt"

test "the same actions give exactly the text and the link that were recorded" {
  set_time_limit(120s)
  tab = open_with_table(staff)
  original = "(status = 'open' AND salary > 10.5) OR (status = 'open' AND salary > 20)"
  type_sql(tab, "original", original)
  pick(tab, "menu-rewrite", "Factor out status = 'open'")
  pick(tab, "menu-rewrite-1", "Combine the tests of salary")
  expect sql_of(tab, "rewrite") == "WHERE status = 'open' AND salary > 10.5"

  type_sql(tab, "rewrite", "salary > 10.5 AND status = 'open'")
  tab.click("Copy link")
  expect tab.stored(:local, "notebook") == saved_staff and tab.copied() == link_to_staff
}

test "the recorded text opens with its table, all its steps and no notice" {
  tab = open_saved(saved_staff)
  open_exercise(tab, "Sandbox")
  expect table_of(tab) == [
    "status: text",
    "age: whole number, NOT NULL, 18 to 120",
    "weight: one decimal",
    "salary: two decimals",
  ]
  expect step_titles(tab)
    == ["Start", "Factor out status = 'open'", "Combine the tests of salary", "Typed SQL"]
  expect sql_of(tab, "rewrite") == "WHERE salary > 10.5 AND status = 'open'"
  expect headline(tab) == "Equivalent" and tab.count(css(".toast")) == 0
}
