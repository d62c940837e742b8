// The page at 360 px wide.
import test_tabs { BoundingBox, BrowserTab, css, open_blank_tab }
import ./driver { open_exercise }

with test_tabs

fn open_on_phone(address: Str) -> BrowserTab {
  tab = open_blank_tab()
  tab.resize(360, 740)
  tab.add_touch_screen()
  tab.visit(address)
  tab
}

fn lies_across(inner: BoundingBox, outer: BoundingBox) -> Bool {
  inner.x >= outer.x and inner.x + inner.width <= outer.x + outer.width
}

fn expect_whole_trees(tab: BrowserTab) {
  for side in ["original", "rewrite"] {
    panel = tab.bounding_box(css(".side-{side}"))
    parts = tab.bounding_boxes(css(".side-{side} .circuit :is(.truth, select, input, button)"))
    expect parts.all(part => lies_across(part, panel))
  }

  expect not tab.overflows_horizontally(css("html, .room"))
}

// The browser scrolls by whole pixels.
fn expect_tab_in_sight(tab: BrowserTab, title: Str) {
  expect tab.texts(css("[aria-selected=true] .topic")) == [title]
  (box, row) =
    (tab.bounding_box(css("[aria-selected=true]")), tab.bounding_box(css("[role=tablist]")))
  expect lies_across(box, BoundingBox { ..row, x: row.x - 1.0, width: row.width + 2.0 })
  expect box.y >= 0.0 and box.y + box.height <= 740.0
}

test "the deepest tests of The tangle are in sight" {
  set_time_limit(120s)
  tab = open_on_phone("/")
  open_exercise(tab, "The tangle")
  expect_whole_trees(tab)
}

test "the tab of The tangle is in sight after a reload" {
  set_time_limit(120s)
  tab = open_on_phone("/")
  open_exercise(tab, "The tangle")
  tab.reload()
  expect_tab_in_sight(tab, "The tangle")
}
