// Random sessions in two tabs, compared after each action with a plain model that works on SQL
// text.
import random
import test_tabs { BrowserTab, css, open_tab }
import ../checker { Pair }
import ./driver { headline, link, open_exercise, pick, table_of, ticks, toggle_not_null }
import ../helpers { parse }
import ../tables { Definition, Table, shop }
import ../tree

with test_tabs

table Sheet   | title: Str    | original: Str                                 | rewrite: Str {
  every_price | "Every price" | "rating >= 4 AND (price <= 20 OR price > 20)" | "rating >= 4"
  not_in      | "NOT IN"      | "NOT (stock = 0 OR stock = NULL)"             | "stock <> 0"
  sandbox     | "Sandbox"     | sandbox_filter                                | sandbox_filter
}

const sandbox_filter = "NOT (price > 20 AND (rating < 3 OR stock = 0))"

type Action =
  | open_next
  | switch_tab
  | negate_original
  | toggle_not_null
  | negate_rewrite
  | delete_rewrite
  | from_original
  | restart
  | edit_in_sandbox
  | follow_link
  | undo
  | redo
  | choose_row
  | reload

// `edits` are the steps after the start. If `is_in_run`, the next edit may overwrite the last. The
// table is the shop's, except that its price may be NOT NULL.
data Work {
  original: Text,
  start: Text,
  edits: List<Text> = [],
  is_in_run: Bool = false,
  needs_price: Bool = false,
}

fn Work.rewrite(self) -> Text { @edits.last() else @start }

fn Work.is_right(self, rewrite: Str) -> Bool {
  price = Definition { ..shop.get(:first), is_required: @needs_price }
  table = Table { definitions: [price] + shop.definitions[1..] }
  Pair { table, original: parse(@original), rewrite: parse(rewrite) }.check().is_equivalent()
}

fn Work.edited_to(self, rewrite: Text) -> Work {
  if @is_right(@rewrite()) and not @is_right(rewrite) {
    return Work { ..self, edits: @edits + [rewrite], is_in_run: false }
  }

  kept = if @is_in_run { @edits[..@edits.size - 1] } else { @edits[..] }
  Work { ..self, edits: kept + [rewrite], is_in_run: true }
}

fn Sheet.fresh(self) -> Work { Work { original: @original, start: @rewrite } }

// What one tab doesn't share with the other. It has a past and a future for each sheet.
data TabState {
  sheet: Sheet = :every_price,
  past: Map<Sheet, List<Work>> = Map(),
  future: Map<Sheet, List<Work>> = Map(),
  is_row_chosen: Bool = false,
}

data Model {
  works: Map<Sheet, Work> = Map(),
  has_tick: Bool = false,
  // The student declines one question, agrees to the next, and so on.
  will_agree: Bool = false,
  front: TabState = TabState {},
  behind: TabState = TabState {},
}

fn Model.work_on(self, sheet: Sheet) -> Work { @works.get(sheet) else sheet.fresh() }

fn Model.save(edit self, work: Work) {
  @works[@front.sheet] = work
  @front.is_row_chosen = false
  @behind.is_row_chosen = false
  @behind.past[@front.sheet] = []
  @behind.future[@front.sheet] = []

  // These actions can solve only NOT IN, by putting TRUE under an odd number of NOTs.
  is_false = work.rewrite().contains("TRUE") and work.rewrite().bytes.count(c => c == '(') % 2 == 1
  if @front.sheet == :not_in and is_false { @has_tick = true }
}

fn Model.change(edit self, work: Work) {
  before = @work_on(@front.sheet)
  if work == before { return }
  if not (tree.fits(parse(work.original)) and tree.fits(parse(work.rewrite()))) { return }

  @front.past.get_or_insert(@front.sheet, []).push(before)
  @front.future[@front.sheet] = []
  @save(work)
}

// Takes an action both on the page and in the model, if the page should be offering it.
fn Model.act(edit self, tab: BrowserTab, action: Action) {
  sheet = @front.sheet
  work = @work_on(sheet)
  copied = Work { original: work.original, start: work.original, needs_price: work.needs_price }

  match action {
    :open_next => {
      @open(Sheet.all[(Int(sheet) + 1) % Sheet.all.size])
      open_exercise(tab, @front.sheet.title)
    }
    :switch_tab => (@front, @behind) = (@behind, @front)
    :negate_original => if sheet == :sandbox {
      pick(tab, "menu-original", "Wrap in NOT")
      original = "NOT ({work.original})"
      @change(Work { ..work, original, start: if work == copied { original } else { work.start } })
    }
    :toggle_not_null => if sheet == :sandbox {
      toggle_not_null(tab, 1)
      @change(Work { ..work, needs_price: not work.needs_price })
    }
    :negate_rewrite => {
      pick(tab, "menu-rewrite", "Wrap in NOT")
      @change(work.edited_to("NOT ({work.rewrite()})"))
    }
    :delete_rewrite => {
      pick(tab, "menu-rewrite", "Delete")
      if work.rewrite() != "TRUE" { @change(work.edited_to("TRUE")) }
    }
    :from_original => if work != copied {
      tab.click("From original")
      @change(copied)
    }
    :restart => if work != sheet.fresh() {
      tab.click("Restart")
      if sheet != :sandbox or @answer(tab) { @change(sheet.fresh()) }
    }
    :edit_in_sandbox => if sheet != :sandbox {
      tab.click("Edit in sandbox")
      @offer_to_sandbox(tab, work)
    }
    :follow_link => {
      tab.visit(link("stock > 1", "stock > 2"))
      @front = TabState { sheet }
      @offer_to_sandbox(tab, Work { original: "stock > 1", start: "stock > 2" })
    }
    :undo => if @front.past.get_or_insert(sheet, []).pop() is some(earlier) {
      tab.click("Undo")
      @front.future.get_or_insert(sheet, []).push(work)
      @save(earlier)
    }
    :redo => if @front.future.get_or_insert(sheet, []).pop() is some(later) {
      tab.click("Redo")
      @front.past.get_or_insert(sheet, []).push(work)
      @save(later)
    }
    :choose_row => {
      tab.click(css("figure:first-child .line:last-child > :last-child .tile"))
      @front.is_row_chosen = true
    }
    :reload => {
      tab.reload()
      @front = TabState { sheet }
    }
  }
}

fn Model.answer(edit self, tab: BrowserTab) -> Bool {
  agrees = @will_agree
  @will_agree = not agrees
  tab.click(if agrees { "Replace it" } else { "Keep my work" })
  agrees
}

fn Model.offer_to_sandbox(edit self, tab: BrowserTab, work: Work) {
  if not [Sheet.sandbox.fresh(), work].has(@work_on(:sandbox)) and not @answer(tab) { return }

  @open(:sandbox)
  @change(work)
}

fn Model.open(edit self, sheet: Sheet) {
  @front.sheet = sheet
  @front.is_row_chosen = false
}

fn Model.expect_shown(self, tab: BrowserTab, own: TabState) {
  work = @work_on(own.sheet)
  earned: List<Text> = if @has_tick { ["NOT IN"] } else { [] }

  expect tab.texts(css("[aria-selected=true] .topic")) == [own.sheet.title]
  expect tab.texts(css(".sql")) == ["WHERE {work.original}", "WHERE {work.rewrite()}"]
  expect tab.texts(css(".trail p")) == [work.start] + work.edits
  expect tab.count(css("dialog")) == 0
  expect table_of(tab).has("price: two decimals, NOT NULL") == work.needs_price
  expect ticks(tab) == earned
  expect tab.is_disabled("Undo") == (own.past.get(own.sheet)?.is_empty() else true)
  expect tab.is_disabled("Redo") == (own.future.get(own.sheet)?.is_empty() else true)

  // Unless the student has chosen a row, the trees show a counterexample whenever there's one.
  fates = tab.texts(css(".fate"))
  if not own.is_row_chosen {
    expect (fates[0] != fates[1]) == headline(tab).starts_with("Not")
  }
}

fn run_session(actions: [Action]) -> ignorable Model {
  var model = Model {}, front = open_tab("/"), behind = open_tab("/")
  for action in actions {
    model.act(front, action)
    if action == :switch_tab { (front, behind) = (behind, front) }
    model.expect_shown(front, model.front)
    model.expect_shown(behind, model.behind)
  }

  model
}

test "a tick outlasts Undo, Restart, the sandbox, another tab's work and a reload" {
  run_session([
    :open_next, :delete_rewrite, :negate_rewrite, :undo, :redo, :undo, :restart, :edit_in_sandbox,
    :undo, :switch_tab, :negate_rewrite, :reload,
  ])
}

// The tab behind stays on the sandbox, to watch it.
test "no action in an exercise changes the sandbox's work without a yes" {
  set_time_limit(120s)
  action = Action.all[each(0..Action.all.size)]
  model = run_session([:edit_in_sandbox, :negate_original, :switch_tab, action])
  expect model.work_on(:sandbox)
    == Work { original: "NOT ({Sheet.every_price.original})", start: "rating >= 4" }
}

test "no action in the sandbox but Undo loses its original without a yes" {
  set_time_limit(120s)
  actions = Action.all.filter(action => action != :undo)
  model = run_session([:edit_in_sandbox, :negate_original, actions[each(0..actions.size)]])
  expect model.work_on(:sandbox).original.contains("NOT ({Sheet.every_price.original})")
}

test "after a yes, the sandbox is replaced, and Undo brings it back" {
  action = each(Action.edit_in_sandbox, Action.follow_link)
  run_session([:edit_in_sandbox, :negate_original, :switch_tab, action, action, :undo])
}

test "each action in another tab leaves Undo and Redo to the exercises that it doesn't change" {
  set_time_limit(120s)
  action = Action.all[each(0..Action.all.size)]
  run_session([
    :negate_rewrite, :edit_in_sandbox, :negate_original, :undo, :switch_tab, action, :switch_tab,
    :redo, :open_next, :undo,
  ])
}

test "each action keeps, asks about or brings back a changed table, as the model does" {
  set_time_limit(120s)
  action = Action.all[each(0..Action.all.size)]
  run_session([:open_next, :open_next, :toggle_not_null, action, action, :undo])
}

test "a long session agrees with the model" {
  set_time_limit(180s)
  var rng = random.new(each(1, 2, 3, 4))
  run_session(List.filled_by(40, _ => Action.all[rng.below(Action.all.size)]))
}
