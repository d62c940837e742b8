// What the page does with saved work that's been damaged.
import json
import test_tabs { BrowserTab, css, open_tab, wait }
import ./driver {
  open_exercise, open_saved, pick, reopen_with, spoiled, sql_of, step_titles, tab_with_own_table,
  ticks,
}
import ../helpers { parse }

with test_tabs

// It has work in Every price, and has solved Push the NOT, which is open.
fn tab_with_work() -> BrowserTab {
  tab = open_tab("/")
  pick(tab, "menu-rewrite", "Wrap in NOT")
  open_exercise(tab, "Push the NOT")
  pick(tab, "menu-rewrite", "Push every NOT all the way in")
  tab
}

fn notices(tab: BrowserTab) -> List<Text> {
  tab.texts(css(".toast")).map(text => Text(text.strip_suffix(" ×") else text))
}

fn expect_solved_work(tab: BrowserTab) {
  open_exercise(tab, "Push the NOT")
  expect ticks(tab) == ["Push the NOT"] and tab.count(css(".trail li")) == 2
  expect sql_of(tab, "rewrite") == "WHERE price <= 50 AND (rating >= 3 OR stock = 0)"
}

const negated = `"negation":{"compare":["rating","at_least",`
const every_price_notice = "The saved work for “Every price” couldn't be read, so it starts afresh."

test "a spoiled constant costs only its own exercise, which a notice names" {
  set_time_limit(120s)
  tab = tab_with_work()
  reopen_with(tab, spoiled(tab, "{negated}40", negated + each("1000000000", "4o")))
  expect notices(tab) == [every_price_notice]
  expect_solved_work(tab)

  open_exercise(tab, "Every price")
  expect sql_of(tab, "rewrite") == "WHERE rating >= 4"
  pick(tab, "menu-rewrite", "Delete")
  tab.reload()
  expect sql_of(tab, "rewrite") == "WHERE TRUE" and notices(tab) == []
  expect_solved_work(tab)
}

test "an earlier step past the size limit costs its exercise's work, but not its tick" {
  tests = each(17, 16)
  tab = tab_with_work()
  filter = json.encode_deep(parse("TRUE" + " OR TRUE".repeat(tests - 1)))
  step = `{"cause":"by_hand","filter":F}`.replace("F", filter)
  latest = `],"latest":{"cause":{"law"`
  reopen_with(tab, spoiled(tab, latest, ",{step}{latest}"))

  expect ticks(tab) == ["Push the NOT"]
  if tests == 17 {
    expect notices(tab) == [every_price_notice.replace("Every price", "Push the NOT")]
    expect step_titles(tab) == ["Start"]
  } else {
    expect notices(tab) == [] and tab.count(css(".trail li")) == 3
  }
}

test "a notice says so if none of the saved work can be read" {
  tab = open_saved(each("[oops", "", "null", "[]", `{"other":1}`))
  expect notices(tab) == ["Your saved work couldn't be read, so the lab starts afresh."]

  pick(tab, "menu-rewrite", "Wrap in NOT")
  tab.reload()
  expect sql_of(tab, "rewrite") == "WHERE NOT (rating >= 4)" and notices(tab) == []
}

test "one notice names each damaged exercise, and stays until it's dismissed" {
  tab = tab_with_work()
  reopen_with(tab, spoiled(tab, `"start"`, `"begin"`))
  wait(1m)
  expect notices(tab) == [
    "The saved work for these couldn't be read, so they start afresh: “Every price”, “Push the NOT”.",
  ]
  expect ticks(tab) == ["Push the NOT"]
}

test "damage that can't be put down to an exercise gets a notice too" {
  tab = tab_with_work()
  reopen_with(tab, spoiled(tab, "every_price", "every_prize"))
  expect notices(tab) == ["Part of your saved work couldn't be read. The rest is kept."]
  expect_solved_work(tab)
}

test "damage that's done while the page is open costs just as little" {
  tab = tab_with_work()
  tab.store(
    :local,
    "notebook",
    spoiled(tab, "{negated}40", "{negated}4o"),
    is_heard: each(true, false),
  )
  tab.click("Undo")
  tab.click("Redo")
  expect notices(tab) == [every_price_notice]
  tab.reload()
  expect_solved_work(tab)
}

test "a tick that's written by hand is trusted" {
  tab = open_saved(each(`{"solved":["tangle"]}`, `{"benches":[],"solved":["tangle"]}`))
  expect ticks(tab) == ["The tangle"] and notices(tab) == []
}

test "a first visit shows no notice" { expect notices(open_tab("/")) == [] }

test "the lab still works when its storage is damaged" {
  tab = open_saved("[oops")
  pick(tab, "menu-rewrite", "Wrap in NOT")
  expect sql_of(tab, "rewrite") == "WHERE NOT (rating >= 4)"
}

test "saved work is set aside if a constant in it has too many digits" {
  (constant, shown) =
    each(("999999999", "NOT (rating >= 99999999.9)"), ("1000000000", "rating >= 4"))
  tab = open_tab("/")
  pick(tab, "menu-rewrite", "Wrap in NOT")
  reopen_with(tab, spoiled(tab, "{negated}40", "{negated}{constant}"))
  expect sql_of(tab, "rewrite") == "WHERE {shown}"
}

test "a bad table in storage costs only the sandbox, which a notice names" {
  set_time_limit(120s)
  tab = tab_with_own_table()
  open_exercise(tab, "Every price")
  pick(tab, "menu-rewrite", "Wrap in NOT")
  reopen_with(tab, spoiled(tab, `"lowest":0`, `"lowest":200`))

  expect tab.has_text(css(".toast"), "The saved work for “Sandbox” couldn't be read")
  expect sql_of(tab, "rewrite") == "WHERE NOT (rating >= 4)"
  open_exercise(tab, "Sandbox")
  expect tab.is_disabled("Restart")
}
