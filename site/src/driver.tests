// What the page tests do again and again.
import test_tabs { BrowserTab, css }
import ./copier { Copier }

pub fn headline(tab: BrowserTab) -> Text { tab.texts(css(".verdict h2"))[0] }

// The side is "original" or "rewrite".
pub fn sql_of(tab: BrowserTab, side: Str) -> Text { tab.texts(css(".side-{side} .sql"))[0] }

// Picks an item from the menu whose button has this id, such as "menu-rewrite-0-1".
pub fn pick(tab: BrowserTab, menu: Str, item: Str) {
  tab.click(css("#{menu}"))
  tab.click(item)
}

// One field of the test that reads as `test`.
pub fn field(side: Str, test: Str, name: Str) -> Text {
  css(".side-{side} [aria-label='{test}'] [aria-label={name}]")
}

pub fn type_sql(tab: BrowserTab, side: Str, text: Str) {
  tab.click("Type SQL for the {side}")
  tab.type("SQL", text)
  tab.click("Use this filter")
}

pub fn open_exercise(tab: BrowserTab, title: Str) { tab.click(css(".topic", text: title)) }

// The address that opens these two filters in the sandbox.
pub fn link(original: Str, rewrite: Str) -> Text {
  "/?original={original}&rewrite={rewrite}".replace(" ", "%20")
}

pub data RefusingCopier {}

pub RefusingCopier is Copier {
  fn write(self, _text: Str) -> Copier.write { :refused }
}
