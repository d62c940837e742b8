// Every part of the page that speaks of the verdict, for each kind of verdict.
import test_tabs { BrowserTab, css }
import ./driver { headline, link, open_on_phone, witness }

with test_tabs

// An = is drawn with two strokes, and a ≠ with three.
fn sign_in(tab: BrowserTab, selector: Str) -> Text {
  path = tab.attribute(css("{selector} path"), "d") else panic("it has no icon")
  match path.bytes.count(c => c == 'M') {
    2 => "="
    3 => "≠"
    else => path
  }
}

// Reads the banner, the rewrite's badge and the only step, by their words, colors and signs.
fn expect_all_to_say(tab: BrowserTab, is_equivalent: Bool) {
  (words, sign) = if is_equivalent { ("equivalent", "=") } else { ("not equivalent", "≠") }
  (badge, step) = if is_equivalent { ("success", "is-yes") } else { ("danger", "is-no") }

  expect tab.is_visible(css(".verdict.wrong")) == not is_equivalent
  expect tab.texts(css(".filter .narrow-only")) == [words]
  expect tab.texts(css(".side-rewrite .narrow-only.{badge}")) == [words]
  expect tab.texts(css(".trail .{step} small")) == [words]
  expect sign_in(tab, ".seal") == sign and sign_in(tab, ".bead") == sign
}

fn explanation(tab: BrowserTab) -> Text { tab.texts(css(".finding p"))[0] }

test "filters that always agree are equivalent, with no row to show" {
  tab = open_on_phone(link("stock > 3", "stock >= 4"), has_touch: false)
  expect_all_to_say(tab, is_equivalent: true)
  expect headline(tab) == "Equivalent" and tab.count(css(".witness")) == 0
  expect tab.texts(css(".tally")) == ["0 counterexamples in 5 rows"]
}

test "filters that differ only between false and unknown are equivalent everywhere on the page" {
  tab = open_on_phone(link("stock > 3", "stock > 3 AND stock IS NOT NULL"), has_touch: false)
  expect_all_to_say(tab, is_equivalent: true)
  expect headline(tab) == "Equivalent, but don't negate them"
  expect explanation(tab)
    == "The same rows pass. But here the original is UNKNOWN and the rewrite "
      + "is FALSE, so under a NOT they would differ."
  expect tab.texts(css(".side-original .truth")) == ["UNKNOWN"]
  expect tab.texts(css(".side-rewrite .truth")) == ["FALSE", "UNKNOWN", "FALSE"]
  expect tab.texts(css(".fate")) == ["drops the row", "drops the row"]
  expect tab.texts(css(".tally")) == ["0 counterexamples in 4 rows"]
  expect tab.count(css(".layer .counterexample")) == 0
}

test "a rewrite that lets a missing value slip in isn't equivalent anywhere on the page" {
  tab = open_on_phone(link("stock > 3", "stock > 3 OR stock IS NULL"), has_touch: false)
  expect_all_to_say(tab, is_equivalent: false)
  expect headline(tab) == "Not equivalent, but only when a value is missing"
  expect explanation(tab)
    == "For this row the original is UNKNOWN and the rewrite is TRUE, so the "
      + "rewrite lets it slip in."
  expect tab.texts(css(".witness dt")) == ["price", "rating", "stock"]
  expect witness(tab) == ["20", "4", "NULL"]
  expect tab.texts(css(".layer .counterexample .half")) == ["?", "T"]
}

test "a rewrite that loses a complete row isn't equivalent anywhere on the page" {
  tab = open_on_phone(link("rating > 3", "rating >= 4"), has_touch: false)
  expect_all_to_say(tab, is_equivalent: false)
  expect headline(tab) == "Not equivalent, even with nothing missing"
  expect explanation(tab)
    == "For this row the original is TRUE and the rewrite is FALSE, so the rewrite loses it."
  expect witness(tab) == ["20", "3.5", "5"]
  expect tab.texts(css(".fate")) == ["keeps the row", "drops the row"]
}
