// Texts that would be drawn as other texts.
import test_tabs { BrowserTab, css, open_tab }
import ../drafts { Draft }
import ./driver {
  constant_field, headline, link_with_table, open_exercise, pick, reopen_with, spoiled, sql_of,
  step_titles, ticks,
}

with test_tabs

const in_review = "status = 'in review'"

fn address() -> Text {
  link_with_table([Draft { name: "status", kind: :text }], in_review, in_review)
}

// Each character has its code, and then its spelling in a link and in JSON.
const hidden: List<(Text, Text, Text, Text)> = [
  ("\n", "U+000A", "%0A", `\n`),
  ("\t", "U+0009", "%09", `\t`),
  ("\u{a0}", "U+00A0", "%C2%A0", "\u{a0}"),
  ("\u{200b}", "U+200B", "%E2%80%8B", `\u200b`),
]

fn paste_sql(tab: BrowserTab, text: Str) {
  tab.click("Type SQL for the rewrite")
  tab.type("SQL", "")
  tab.paste("SQL", text)
  tab.click("Use this filter")
}

fn expect_unchanged(tab: BrowserTab) {
  expect sql_of(tab, "rewrite") == "WHERE {in_review}"
    and tab.value(constant_field("rewrite")) == "'in review'"
  expect step_titles(tab) == ["Start"]
}

test "Type SQL refuses a text with a hidden character, and gives its code" {
  set_time_limit(120s)
  tab = open_tab(address())
  for (character, code, _, _) in hidden {
    paste_sql(tab, "status = 'in{character}review'")
    expect tab.has_text(css(".alert"), "hidden character") and tab.has_text(css(".alert"), code)
    tab.click("Cancel")
    expect_unchanged(tab)
  }
}

// A browser lets no line break into a field of one line.
test "a constant's field refuses it too, and goes back" {
  (character, code, _, _) = hidden[each(1..hidden.size)]
  tab = open_tab(address())
  tab.type(constant_field("rewrite"), "")
  tab.paste(constant_field("rewrite"), "'in{character}review'")
  tab.press("enter")
  expect tab.has_text(css(".toast"), "hidden character") and tab.has_text(css(".toast"), code)
  expect_unchanged(tab)
}

test "a link with such a text is refused, with a notice" {
  (_, _, escaped, _) = hidden[each(0..hidden.size)]
  tab = open_tab(address().replace("in%20review", "in{escaped}review"))
  expect tab.has_text(css(".toast"), "couldn't be read")
  open_exercise(tab, "Sandbox")
  expect tab.is_disabled("Restart")
}

test "saved work with such a text, even in an earlier step, costs only the sandbox its work" {
  set_time_limit(120s)
  (_, _, _, escaped) = hidden[each(0..hidden.size)]
  tab = open_tab(address())
  for text in ["'on hold'", "'in review'"] {
    tab.type(constant_field("rewrite"), text)
    tab.press("enter")
  }

  open_exercise(tab, "Push the NOT")
  pick(tab, "menu-rewrite", "Push every NOT all the way in")
  text = each("in review", "on hold")
  reopen_with(tab, spoiled(tab, text, text.replace(" ", escaped)))

  expect tab.has_text(css(".toast"), "The saved work for “Sandbox” couldn't be read")
  expect tab.count(css(".trail li")) == 2 and ticks(tab) == ["Push the NOT"]
  open_exercise(tab, "Sandbox")
  expect tab.is_disabled("Restart")
}

test "outside a text, a no-break space is a space, and other texts are taken as they are" {
  set_time_limit(120s)
  tab = open_tab(address())
  paste_sql(tab, "status\u{a0}=\u{a0}'in review'")
  expect tab.count(css("dialog")) == 0 and headline(tab) == "Equivalent"

  paste_sql(tab, "status = 'café'\n\tOR status = 'a  b'")
  tab.reload()
  for (number, text) in [(1, "'café'"), (2, "'a  b'")] {
    expect tab.value(css(".side-rewrite .parts > :nth-child({number}) input")) == text
  }
}
