// The page at 360 px wide.
import test_tabs { BoundingBox, BrowserTab, css, open_blank_tab }
import ./driver { link, open_exercise, pick }
import ./exercises { Topic }

with test_tabs

fn open_on_phone(address: Str, has_touch: Bool = true) -> BrowserTab {
  tab = open_blank_tab()
  tab.resize(360, 740)
  if has_touch { tab.add_touch_screen() }
  tab.visit(address)
  tab
}

fn lies_across(inner: BoundingBox, outer: BoundingBox) -> Bool {
  inner.x >= outer.x and inner.x + inner.width <= outer.x + outer.width
}

fn expect_whole_trees(tab: BrowserTab) {
  for side in ["original", "rewrite"] {
    panel = tab.bounding_box(css(".side-{side}"))
    parts = tab.bounding_boxes(css(".side-{side} .circuit :is(.truth, select, input, button)"))
    expect parts.all(part => lies_across(part, panel))
  }

  expect not tab.overflows_horizontally(css("html, .room"))
}

// The browser scrolls by whole pixels.
fn expect_tab_in_sight(tab: BrowserTab, title: Str) {
  expect tab.texts(css("[aria-selected=true] .topic")) == [title]
  (box, row) =
    (tab.bounding_box(css("[aria-selected=true]")), tab.bounding_box(css("[role=tablist]")))
  expect lies_across(box, BoundingBox { ..row, x: row.x - 1.0, width: row.width + 2.0 })
  expect box.y >= 0.0 and box.y + box.height <= 740.0
}

test "the deepest tests of The tangle are in sight" {
  set_time_limit(120s)
  tab = open_on_phone("/")
  open_exercise(tab, "The tangle")
  expect_whole_trees(tab)
}

test "the tab of The tangle is in sight after a reload" {
  set_time_limit(120s)
  tab = open_on_phone("/")
  open_exercise(tab, "The tangle")
  tab.reload()
  expect_tab_in_sight(tab, "The tangle")
}

test "every exercise opens with both trees and its tab in sight" {
  set_time_limit(180s)
  tab = open_on_phone("/", has_touch: each(true, false))
  for topic in Topic.all {
    title = topic.exercise().title
    open_exercise(tab, title)
    expect_tab_in_sight(tab, title)
    tab.reload()
    expect_tab_in_sight(tab, title)
    expect_whole_trees(tab)
  }
}

type Way = next | by_link | edit_in_sandbox | end_key

test "the open tab is in sight, however it was opened" {
  set_time_limit(120s)
  tab = open_on_phone("/")
  way = Way.all[each(0..Way.all.size)]
  match way {
    :next => {
      open_exercise(tab, "Say it once")
      pick(tab, "menu-rewrite", "Factor out stock > 0")
      tab.click("Next")
    }
    :by_link => tab.visit(link("stock > 1", "stock > 2"))
    :edit_in_sandbox => tab.click("Edit in sandbox")
    :end_key => tab.press_in(css("[aria-selected=true]"), "end")
  }

  expect_tab_in_sight(tab, if way == :next { "On the edge" } else { "Sandbox" })
}
