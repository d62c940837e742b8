// Whatever a mouse can reach, the keyboard can too.
import test_tabs { BrowserTab, css, open_tab }
import ../copier { Copier }
import ./driver { RefusingCopier, link, open_exercise }

with test_tabs, Copier = RefusingCopier {}

// A tab list has one stop, and the number lines stand in for the map's tiles.
const control = ":is(button, input, select, textarea):enabled:not([tabindex='-1'])"

test "Tab and Shift+Tab reach every control, on the page and in each dialog" {
  set_time_limit(120s)
  tab = open_tab(link("stock > 1", "NOT stock = 1"))
  opener = each(
    none,
    some("Type SQL for the original"),
    some("Edit table"),
    some("How NULL works"),
    some("Copy link"),
    some("Edit in sandbox"),
  )
  if opener == "Edit in sandbox" { open_exercise(tab, "NOT IN") }
  if opener is some(button) { tab.press_in(button, "enter") }

  controls = "{if opener is none { "body" } else { "dialog" }} {control}"
  total = tab.count(css(controls))
  expect total > 0

  for key in ["tab", "shift+tab"] {
    // No two controls share a place, though some share a name.
    var places = Set<Text>()
    for _ in 0..total + 4 {
      tab.press(key)
      if tab.count(css("{controls}:focus")) == 1 { places.add(place_of_focus(tab)) }
    }

    expect places.size == total
  }
}

fn place_of_focus(tab: BrowserTab) -> Text {
  (focused, page) = (tab.bounding_box(css(":focus")), tab.bounding_box(css("body")))
  "{(focused.x - page.x).round()}, {(focused.y - page.y).round()}"
}
