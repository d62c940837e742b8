// The notices and dialogs, in a browser that refuses the clipboard.
import test_tabs { css, open_tab }
import ./copier { Copier }
import ./driver { field, link, pick }

with test_tabs, Copier = RefusingCopier {}

type RefusingCopier {}

RefusingCopier is Copier {
  fn write(self, _text: Str) -> Copier.write { :refused }
}

test "a link that can't be copied is shown in full" {
  set_time_limit(120s)
  tab = open_tab(link("stock IN (1, 2, 3, 4)", "TRUE"))
  tab.click("Copy link")
  expect not tab.overflows_horizontally(css(".toast, dialog", showing: "wouldn't copy"))
}

type Notice = uncopied_link | broken_link | too_large | bad_constant | question | editor | primer

test "every notice and dialog fits a phone, with the largest filters" {
  set_time_limit(180s)
  largest = "stock = 1" + " OR rating IS NOT NULL".repeat(15)
  tab = open_tab(link(largest, largest))
  tab.resize(360, 740)

  match Notice.all[each(0..Notice.all.size)] {
    :uncopied_link => tab.click("Copy link")
    :broken_link => tab.visit("/?original=TRUE")
    :too_large => pick(tab, "menu-rewrite", "Add a test with OR")
    :bad_constant => {
      tab.type(field("rewrite", "stock = 1", "Constant"), "x")
      tab.press("enter")
    }
    :question => tab.visit(link("TRUE", "TRUE"))
    :editor => tab.click("Type SQL for the rewrite")
    :primer => tab.click("How NULL works")
  }

  notice = css(".toast, dialog")
  box = tab.bounding_box(notice)
  expect not tab.overflows_horizontally(notice)
  expect box.x >= 0.0 and box.x + box.width <= 360.0 and box.height <= 740.0
}
