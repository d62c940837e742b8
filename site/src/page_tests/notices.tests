// The notices and dialogs, in a browser that refuses the clipboard.
import json
import test_tabs { css, open_tab }
import ../copier { Copier }
import ./driver { RefusingCopier, field, link, pick }
import ../exercises { Topic }

with test_tabs, Copier = RefusingCopier {}

test "a link that can't be copied is shown in full" {
  set_time_limit(120s)
  tab = open_tab(link("stock IN (1, 2, 3, 4)", "TRUE"))
  tab.click("Copy link")
  expect not tab.overflows_horizontally(css(".toast, dialog", showing: "wouldn't copy"))
  expect tab.is_focused("Link")

  address = tab.value("Link").replace("https://page.test", "")
  friend = open_tab(address, browser: "friend")
  expect friend.texts(css(".sql")) == tab.texts(css(".sql"))

  tab.click("Done")
  expect tab.count(css("dialog")) == 0 and tab.is_focused("Copy link")
}

type Notice =
  | uncopied_link
  | broken_link
  | too_large
  | bad_constant
  | question
  | restart
  | editor
  | primer
  | damage

test "every notice and dialog fits a phone, with the largest filters" {
  set_time_limit(180s)
  largest = "stock = 1" + " OR rating IS NOT NULL".repeat(15)
  tab = open_tab(link(largest, largest))
  tab.resize(360, 740)

  match Notice.all[each(0..Notice.all.size)] {
    :uncopied_link => tab.click("Copy link")
    :broken_link => tab.visit("/?original=TRUE")
    :too_large => pick(tab, "menu-rewrite", "Add a test with OR")
    :bad_constant => {
      tab.type(field("rewrite", "stock = 1", "Constant"), "x")
      tab.press("enter")
    }
    :question => tab.visit(link("TRUE", "TRUE"))
    :restart => tab.click("Restart")
    :editor => tab.click("Type SQL for the rewrite")
    :primer => tab.click("How NULL works")
    :damage => tab.store(:local, "notebook", json.encode(Topic.all.map(topic => (topic, 0))))
  }

  notice = css(".toast, dialog")
  box = tab.bounding_box(notice)
  expect not tab.overflows_horizontally(notice)
  expect box.x >= 0.0 and box.x + box.width <= 360.0 and box.height <= 740.0
}
