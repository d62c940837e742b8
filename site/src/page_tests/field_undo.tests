// Ctrl+Z and Ctrl+Shift+Z in a constant's field.
import random
import test_tabs { BrowserTab, css, open_tab }
import ./driver { constant_field, headline, link, open_exercise, pick, sql_of, step_titles }

with test_tabs

// Asking for the layout moves a test to Chromium, whose fields have an undo of their own.
fn open_in_chromium() -> BrowserTab {
  tab = open_tab(link("price > 10", "price > 10"))
  _ = tab.bounding_box(constant_field("rewrite"))
  tab
}

test "after Enter, the keys undo and redo the edit, and the field shows the result" {
  set_time_limit(120s)
  tab = open_in_chromium()
  tab.type(constant_field("rewrite"), "15")
  tab.press("enter")
  expect headline(tab).starts_with("Not equivalent")
    and step_titles(tab) == ["Start", "Edited freely"]

  tab.press("control+z")
  expect tab.value(constant_field("rewrite")) == "10"
    and sql_of(tab, "rewrite") == "WHERE price > 10"
  expect headline(tab) == "Equivalent" and step_titles(tab) == ["Start"]

  tab.press("control+shift+z")
  expect tab.value(constant_field("rewrite")) == "15"
    and step_titles(tab) == ["Start", "Edited freely"]

  tab.press("control+z")
  tab.press("tab")
  expect step_titles(tab) == ["Start"] and tab.is_enabled("Redo")
}

test "before Enter, Ctrl+Z takes back only the typing" {
  set_time_limit(120s)
  tab = open_in_chromium()
  pick(tab, "menu-rewrite", "Wrap in NOT")
  tab.type(constant_field("rewrite"), "15")
  tab.press("control+z")
  expect tab.value(constant_field("rewrite")) == "10"
  expect sql_of(tab, "rewrite") == "WHERE NOT (price > 10)" and step_titles(tab).size == 2
}

test "in the original's field the keys act on both filters, and a refused constant keeps the Redo" {
  set_time_limit(120s)
  tab = open_in_chromium()
  own = constant_field("original")
  tab.type(own, "15")
  tab.press("enter")
  expect tab.texts(css(".sql")) == ["WHERE price > 15", "WHERE price > 15"]

  tab.press("control+z")
  expect tab.texts(css(".sql")) == ["WHERE price > 10", "WHERE price > 10"]
  expect tab.value(own) == "10"

  tab.type(own, "ten")
  tab.press("enter")
  expect tab.has_text(css(".toast"), "Compare price with NULL") and tab.value(own) == "10"

  tab.press("control+shift+z")
  expect tab.texts(css(".sql")) == ["WHERE price > 15", "WHERE price > 15"]
}

type Action =
  | type_number
  | type_the_same
  | type_nonsense
  | enter
  | leave
  | undo
  | redo
  | negate
  | edit_in_other_tab

// `price > limit`, under a NOT or not.
data Rewrite { limit: Int, is_negated: Bool = false }

data Model {
  judged: Rewrite = Rewrite { limit: 10 },
  past: List<Rewrite> = [],
  future: List<Rewrite> = [],
  typing: Text? = none,
  taken_back: Text? = none,
}

fn Model.change(edit self, next: Rewrite) {
  if next == @judged { return }
  @past.push(@judged)
  (@judged, @future) = (next, [])
}

fn Model.enter(edit self) {
  if @typing?.to_int() is some(limit) { @change(Rewrite { ..@judged, limit }) }
  (@typing, @taken_back) = (none, none)
}

fn Model.type_in(edit self, tab: BrowserTab, text: Text) {
  tab.type(constant_field("rewrite"), text)
  (@typing, @taken_back) = (text, none)
}

// `fresh` is a number that the filter hasn't had.
fn Model.act(edit self, tab: BrowserTab, other: BrowserTab, action: Action, fresh: Int) {
  match action {
    :type_number => @type_in(tab, "0{fresh}")
    :type_the_same => @type_in(tab, "{@judged.limit}")
    :type_nonsense => @type_in(tab, "ten")
    :enter | :leave => {
      tab.press_in(constant_field("rewrite"), if action == :enter { "enter" } else { "tab" })
      @enter()
    }
    :undo => {
      tab.press_in(constant_field("rewrite"), "control+z")
      if @typing is none and @past.pop() is some(earlier) {
        @future.push(replace(edit @judged, earlier))
      }

      @taken_back = @typing.take()
    }
    :redo => {
      tab.press_in(constant_field("rewrite"), "control+shift+z")
      if @typing is not none { return }
      match @future.pop() {
        some(later) => @past.push(replace(edit @judged, later))
        none => @typing = @taken_back.take()
      }
    }
    :negate => {
      pick(tab, "menu-rewrite", if @judged.is_negated { "Remove this NOT" } else { "Wrap in NOT" })
      @enter()
      @change(Rewrite { ..@judged, is_negated: not @judged.is_negated })
    }
    :edit_in_other_tab => {
      other.type(constant_field("rewrite"), "{fresh}")
      other.press("enter")
      (@judged.limit, @past, @future) = (fresh, [], [])
    }
  }
}

fn run_session(actions: [Action]) {
  (tab, other) = (open_in_chromium(), open_tab("/"))
  open_exercise(other, "Sandbox")

  // The link was a change too, and a reload forgets it.
  tab.reload()

  var model = Model {}
  for at, action in actions {
    model.act(tab, other, action, 11 + at)

    judged = "price > {model.judged.limit}"
    expect sql_of(tab, "rewrite")
      == if model.judged.is_negated { "WHERE NOT ({judged})" } else { "WHERE {judged}" }
    expect tab.value(constant_field("rewrite")) == (model.typing else "{model.judged.limit}")
    expect tab.is_enabled("Undo") == not model.past.is_empty()
    expect tab.is_enabled("Redo") == not model.future.is_empty()
  }
}

test "a field holds the judged constant or unentered typing, and the keys act on what it holds" {
  set_time_limit(240s)
  var rng = random.new(each(1, 2, 3))
  likely = Action.all[..] + [Action.type_number, :enter, :undo, :undo, :redo]
  run_session(List.filled_by(80, _ => likely[rng.below(likely.size)]))
}

test "an Undo that removes the field is made once, and the keys go on working" {
  tab = open_tab(link("price > 10", "price > 10"))
  for _ in 0..2 { pick(tab, "menu-rewrite", "Wrap in NOT") }
  tab.press_in(constant_field("rewrite"), "control+z")
  expect sql_of(tab, "rewrite") == "WHERE NOT (price > 10)"
  tab.press("control+shift+z")
  expect sql_of(tab, "rewrite") == "WHERE NOT (NOT (price > 10))"
}
