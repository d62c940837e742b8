// What the page tests do again and again.
import test_tabs { BrowserTab, css, open_blank_tab, open_tab }
import ../checker { Pair }
import ../copier { Copier }
import ../drafts { Draft, table_from }
import ../links { query_for }
import ../parser { parse }

// Opening the page.

// The address that opens these two filters in the sandbox.
pub fn link(original: Str, rewrite: Str) -> Text {
  "/?original={original}&rewrite={rewrite}".replace(" ", "%20")
}

pub fn link_with_table(columns: [Draft], original: Str, rewrite: Str) -> Text {
  table = table_from(columns)
  "/{query_for(Pair { table, original: parse(original, table), rewrite: parse(rewrite, table) })}"
}

pub fn open_exercise(tab: BrowserTab, title: Str) { tab.click(css(".topic", text: title)) }

pub fn open_sandbox(browser: Str = "tab") -> BrowserTab {
  tab = open_tab("/", browser: browser)
  open_exercise(tab, "Sandbox")
  tab
}

// A new sandbox on this table, with both filters TRUE.
pub fn open_with_table(columns: [Draft]) -> BrowserTab {
  tab = open_sandbox()
  enter_table(tab, columns)
  tab.click("Start afresh")
  tab
}

// Its text has characters that mean something in a link or in SQL.
pub const awkward_test = "status = 'A&b -- (c)'"

// The two filters are equivalent, thanks to the table's rules.
pub fn tab_with_own_table() -> BrowserTab {
  tab = open_with_table([
    Draft { name: "age", is_required: true, lowest: "0", highest: "120" },
    Draft { name: "status", kind: :text },
  ])
  type_sql(tab, "original", "{awkward_test} AND age >= 0")
  type_sql(tab, "rewrite", awkward_test)
  tab
}

pub fn open_on_phone(address: Str, has_touch: Bool = true) -> BrowserTab {
  tab = open_blank_tab()
  tab.resize(360, 740)
  if has_touch { tab.add_touch_screen() }
  tab.visit(address)
  tab
}

// Reading the page.

pub fn headline(tab: BrowserTab) -> Text { tab.texts(css(".verdict h2"))[0] }

pub fn depends(tab: BrowserTab) -> Bool {
  tab.has_text(css(".verdict"), "This depends on the table's rules.")
}

// The values in the verdict's row.
pub fn witness(tab: BrowserTab) -> List<Text> { tab.texts(css(".witness dd")) }

// The side is "original" or "rewrite".
pub fn sql_of(tab: BrowserTab, side: Str) -> Text { tab.texts(css(".side-{side} .sql"))[0] }

pub fn step_titles(tab: BrowserTab) -> List<Text> { tab.texts(css(".trail strong")) }

pub fn ticks(tab: BrowserTab) -> List<Text> { tab.texts(css(".solved + .topic")) }

pub fn table_of(tab: BrowserTab) -> List<Text> {
  (names, details) = (tab.texts(css(".own-table dt")), tab.texts(css(".own-table dd")))
  List.filled_by(names.size, at => "{names[at]}: {details[at]}")
}

// Changing a filter.

// Picks an item from the menu whose button has this id, such as "menu-rewrite-0-1".
pub fn pick(tab: BrowserTab, menu: Str, item: Str) {
  tab.click(css("#{menu}"))
  tab.click(item)
}

// One field of the test that reads as `test`.
pub fn field(side: Str, test: Str, name: Str) -> Text {
  css(".side-{side} [aria-label='{test}'] [aria-label={name}]")
}

// The constant's field, in a filter that has just one.
pub fn constant_field(side: Str) -> Text { css(".side-{side} [aria-label=Constant]") }

pub fn type_sql(tab: BrowserTab, side: Str, text: Str) {
  tab.click("Type SQL for the {side}")
  tab.type("SQL", text)
  tab.click("Use this filter")
}

pub fn type_both(tab: BrowserTab, original: Str, rewrite: Str) {
  type_sql(tab, "original", original)
  type_sql(tab, "rewrite", rewrite)
}

// Changing the table.

// What `table_of` gives for the shop.
pub const shop_table: List<Text> = [
  "price: two decimals",
  "rating: one decimal",
  "stock: whole number",
]

// It has a column of each kind, and both kinds of rule.
pub const staff = [
  Draft { name: "status", kind: :text },
  Draft { name: "age", is_required: true, lowest: "18", highest: "120" },
  Draft { name: "weight", kind: :one_decimal },
  Draft { name: "salary", kind: :two_decimals },
]

// Fills in Edit table with these columns alone, and submits it.
pub fn enter_table(tab: BrowserTab, columns: [Draft]) {
  tab.click("Edit table")
  for _ in 0..tab.count(css(".table-editor .column")) { tab.click("Remove column 1") }
  for index, column in columns {
    number = index + 1
    tab.click("Add a column")
    tab.type("Name of column {number}", column.name)
    if column.kind != :whole { tab.type("Kind of column {number}", column.kind.label) }
    if column.is_required { tab.click("Column {number} is NOT NULL") }
    if column.lowest != "" { tab.type("Lowest of column {number}", column.lowest) }
    if column.highest != "" { tab.type("Highest of column {number}", column.highest) }
  }

  tab.click("Use this table")
}

// One use of Edit table, which fills in these fields.
pub fn edit_table(tab: BrowserTab, fields: [(Str, Str)]) {
  tab.click("Edit table")
  for (label, text) in fields { tab.type(label, text) }
  tab.click("Use this table")
}

pub fn toggle_not_null(tab: BrowserTab, number: Int) {
  tab.click("Edit table")
  tab.click("Column {number} is NOT NULL")
  tab.click("Use this table")
}

// Saved work, and other tabs.

// The page saved this on the staff's table, after two safe rewrites and a typed one.
pub const saved_staff: Str = embed "../golden/saved_staff.json"

// A tab that finds this text saved as it opens.
pub fn open_saved(saved: Str) -> BrowserTab {
  tab = open_blank_tab()
  tab.store(:local, "notebook", saved)
  tab.visit("/")
  tab
}

// The saved text, with a piece of it replaced.
pub fn spoiled(tab: BrowserTab, piece: Str, replacement: Str) -> Text {
  saved = tab.stored(:local, "notebook") else panic("nothing was saved")
  expect saved.contains(piece)
  saved.replace(piece, replacement)
}

// This writes while the page is closed, so that it finds the text as it opens.
pub fn reopen_with(tab: BrowserTab, saved: Text) {
  tab.store(:local, "notebook", saved, is_heard: false)
  tab.reload()
}

// Works in another tab, which starts on the sandbox. This one misses that save unless `is_heard`,
// as it would if it were frozen.
pub fn elsewhere(tab: BrowserTab, is_heard: Bool, work: fn(BrowserTab)) {
  other = open_sandbox(browser: "other")
  other.store(:local, "notebook", tab.stored(:local, "notebook"))
  work(other)
  tab.store(:local, "notebook", other.stored(:local, "notebook"), is_heard: is_heard)
  other.close()
}

// The clipboard.

// Presses Copy link, and returns what follows the link's question mark.
pub fn copied_query(tab: BrowserTab) -> Text {
  tab.click("Copy link")
  (_, some(query)) = (tab.copied() else "").cut('?') else panic("no link was copied")
  query
}

pub data RefusingCopier {}

pub RefusingCopier is Copier {
  fn write(self, _text: Str) -> Copier.write { :refused }
}
