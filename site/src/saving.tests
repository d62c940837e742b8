import test_tabs { css, open_blank_tab, open_tab }
import ./driver { open_exercise, pick, sql_of }

with test_tabs

test "the open exercise, its steps and its tick outlast a reload" {
  tab = open_tab("/")
  open_exercise(tab, "Push the NOT")
  pick(tab, "menu-rewrite", "Push every NOT all the way in")
  tab.reload()
  expect sql_of(tab, "rewrite") == "WHERE price <= 50 AND (rating >= 3 OR stock = 0)"
  expect tab.count(css(".trail li")) == 2 and tab.count(css(".solved")) == 1
}

test "two tabs share their work, and Undo in one can't erase the other's" {
  (first, second) = (open_tab("/"), open_tab("/"))
  pick(first, "menu-rewrite", "Wrap in NOT")
  pick(second, "menu-rewrite", "Push NOT into the test")
  open_exercise(second, "Sandbox")
  expect sql_of(first, "rewrite") == "WHERE rating < 4" and first.is_disabled("Undo")
}

test "the lab still works when its storage is damaged" {
  tab = open_blank_tab()
  tab.store(:local, "notebook", "[oops")
  tab.visit("/")
  pick(tab, "menu-rewrite", "Wrap in NOT")
  expect sql_of(tab, "rewrite") == "WHERE NOT (rating >= 4)"
}

test "the lab still works when its storage is full" {
  tab = open_tab("/")
  tab.set_storage_full(true)
  open_exercise(tab, "NOT IN")
  pick(tab, "menu-rewrite", "Wrap in NOT")
  pick(tab, "menu-rewrite", "Push NOT into the test")
  expect sql_of(tab, "rewrite") == "WHERE stock = 0"
}
