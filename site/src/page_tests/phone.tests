// The page at 360 px wide, and its longest names and texts at 1280 px too.
import test_tabs { BoundingBox, BrowserTab, css, open_tab }
import ../drafts { Draft }
import ./driver { edit_table, link, link_with_table, open_exercise, open_on_phone, pick, type_sql }
import ../exercises { Topic }

with test_tabs

fn lies_across(inner: BoundingBox, outer: BoundingBox) -> Bool {
  inner.x >= outer.x and inner.x + inner.width <= outer.x + outer.width
}

fn expect_whole_trees(tab: BrowserTab) {
  for side in ["original", "rewrite"] {
    panel = tab.bounding_box(css(".side-{side}"))
    parts = tab.bounding_boxes(css(".side-{side} .circuit :is(.truth, select, input, button)"))
    expect parts.all(part => lies_across(part, panel))
  }

  expect not tab.overflows_horizontally(css("html, .room"))
}

// The browser scrolls by whole pixels.
fn expect_tab_in_sight(tab: BrowserTab, title: Str) {
  expect tab.texts(css("[aria-selected=true] .topic")) == [title]
  (box, row) =
    (tab.bounding_box(css("[aria-selected=true]")), tab.bounding_box(css("[role=tablist]")))
  expect lies_across(box, BoundingBox { ..row, x: row.x - 1.0, width: row.width + 2.0 })
  expect box.y >= 0.0 and box.y + box.height <= 740.0
}

test "every exercise opens with both trees and its tab in sight, before and after a reload" {
  set_time_limit(180s)
  tab = open_on_phone("/", has_touch: each(true, false))
  for topic in Topic.all {
    title = topic.exercise().title
    open_exercise(tab, title)
    expect_tab_in_sight(tab, title)
    expect_whole_trees(tab)

    tab.reload()
    expect_tab_in_sight(tab, title)
    expect_whole_trees(tab)
  }
}

test "the widest exercise fits a phone" {
  set_time_limit(120s)
  tab = open_tab("/")
  tab.resize(360, 740)
  open_exercise(tab, "The tangle")
  expect not tab.overflows_horizontally(css("html"))
  expect tab.texts(css(".side-rewrite .narrow-only")) == ["equivalent"]
}

type Way = next | by_link | edit_in_sandbox | end_key

test "the open tab is in sight, however it was opened" {
  set_time_limit(120s)
  tab = open_on_phone("/")
  way = Way.all[each(0..Way.all.size)]
  match way {
    :next => {
      open_exercise(tab, "Say it once")
      pick(tab, "menu-rewrite", "Factor out stock > 0")
      tab.click("Next")
    }
    :by_link => tab.visit(link("stock > 1", "stock > 2"))
    :edit_in_sandbox => tab.click("Edit in sandbox")
    :end_key => tab.press_in(css("[aria-selected=true]"), "end")
  }

  expect_tab_in_sight(tab, if way == :next { "On the edge" } else { "Sandbox" })
}

// Four columns with the longest names, and filters with the longest constants.
fn longest_link() -> Text {
  (a, b, c, d) = ("a".repeat(16), "b".repeat(16), "c".repeat(16), "w".repeat(16))
  columns = [
    Draft { name: a },
    Draft { name: b, kind: :two_decimals, lowest: "-9999999.99", highest: "9999999.99" },
    Draft { name: c, kind: :text },
    Draft { name: d, kind: :one_decimal, is_required: true },
  ]

  original = "{a} IN (-999999999, 123456789) AND {b} > -1234567.89 AND {d} > 12345678.9"
  link_with_table(columns, original, "{c} = '{"W".repeat(20)}'")
}

fn open_staff_filter(name: Str, filter: Str, width: Int, has_touch: Bool) -> BrowserTab {
  columns = [Draft { name: "salary", kind: :two_decimals }, Draft { name, kind: :text }]
  tab = open_on_phone(link_with_table(columns, filter, filter), has_touch: has_touch)
  tab.resize(width, 800)
  tab
}

test "a test with a long name and a long text stays in its panel" {
  set_time_limit(180s)
  filter = "(salary < 50000 OR department = 'Engineering') IS NOT TRUE"
  tab = open_staff_filter("department", filter, each(360, 1280), each(true, false))
  expect_whole_trees(tab)

  edit_table(tab, [("Name of column 2", "customer_segment")])
  tab.type(css(".side-original .node:last-child > .test input"), "'enterprise customers'")
  tab.press("enter")
  expect tab.has_text(css(".side-rewrite .sql"), "customer_segment = 'enterprise customers'")
  expect_whole_trees(tab)
}

test "the widest trees of up to three levels are in sight, with each text whole in its field" {
  set_time_limit(240s)
  name = "w".repeat(16)
  longest = "{name} <> '{"W".repeat(20)}'"
  tab = open_staff_filter(name, "TRUE", each(360, 1280), each(true, false))
  for filter in [
    longest,
    "({longest}) IS NOT TRUE",
    "(({longest}) IS NOT TRUE) IS NOT TRUE",
    "NOT ({longest}) AND ({name} IS NOT NULL OR salary <= -9999999.99 OR {longest})",
  ] {
    type_sql(tab, "original", filter)
    expect_whole_trees(tab)
    expect not tab.overflows_horizontally(css(".circuit input"))
  }
}

test "every field of Edit table, and its reason, can be reached without scrolling sideways" {
  set_time_limit(120s)
  tab = open_on_phone(longest_link(), has_touch: each(true, false))
  expect not tab.overflows_horizontally(css("html, .witness, .stops"))

  tab.click("Edit table")
  screen = BoundingBox { x: 0.0, y: 0.0, width: 360.0, height: 740.0 }
  fields = tab.bounding_boxes(css(".table-editor :is(input, select, button)"))
  expect fields.size == 25 and fields.all(box => lies_across(box, screen))

  tab.type("Name of column 1", "w".repeat(60))
  tab.press("enter")
  reason = tab.bounding_box(css(".alert"))
  expect reason.y >= 0.0 and reason.y + reason.height <= 740.0
  expect not tab.overflows_horizontally(css(".table-editor"))
}

// Any two on the same line have at least a character's width between them.
fn stand_apart(boxes: [BoundingBox]) -> Bool {
  boxes.size > 1 and boxes.all(left => boxes.all(right => {
    is_beside =
      right.x > left.x and right.y < left.y + left.height and left.y < right.y + right.height
    not is_beside or right.x - (left.x + left.width) >= 8.0
  }))
}

test "the longest headings stand apart, in the map and on the number lines" {
  set_time_limit(120s)
  tab = open_on_phone(longest_link())
  if each(false, true) { tab.resize(1280, 800) }

  expect stand_apart(tab.bounding_boxes(css(".layer .value")))
  expect stand_apart(tab.bounding_boxes(css(".axis :is(.name, .pill)")))
  expect not tab.overflows_horizontally(css(".axis .name, .pill, .side-label, .top-label"))
}
