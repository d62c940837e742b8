// Copy link, in a browser that refuses the clipboard.
import test_tabs { css, open_tab }
import ./copier { Copier }
import ./driver { link }

type RefusingCopier {}

RefusingCopier is Copier {
  fn write(self, _text: Str) -> Copier.write { :refused }
}

test "a link that can't be copied is shown in full" with test_tabs, Copier = RefusingCopier {} {
  set_time_limit(120s)
  tab = open_tab(link("stock IN (1, 2, 3, 4)", "TRUE"))
  tab.click("Copy link")
  expect not tab.overflows_horizontally(css(".toast, dialog", showing: "wouldn't copy"))
}
