// A link that carries both filters as SQL, and opens them in the sandbox.
import browser
import icons { Icon }
import router
import widgets/toasts
import ../bench { Bench }
import ../conditions { Condition }
import ../lab
import ../parser
import ../sql
import ../tree

task open_shared_link {
  if router.query("original") is none { return }

  if (linked_filter("original"), linked_filter("rewrite")) is (some(original), some(rewrite)) {
    lab.open_in_sandbox(Bench(original, rewrite))
  } else {
    toasts.show(
      "The filters in that link couldn't be read. It may have been cut short.",
      kind: :warning,
    )
  }

  // Otherwise a reload would open the link again, over whatever had been done since.
  router.replace("/")
}

fn linked_filter(name: Str) -> Condition? {
  filter = parser.parse(try router.query(name)) catch _ { return none }
  if tree.fits(filter) { filter } else { none }
}

action copy_link() {
  skip if running

  query: Href = "?original={sql.write(lab.pair.original)}&rewrite={sql.write(lab.pair.rewrite)}"
  link = "{window.origin}{window.location.pathname}{query}"
  if await Clipboard.write(link) {
    toasts.show("Copied a link to these two filters.", kind: :success)
  } else {
    toasts.show(
      "This browser wouldn't copy the link, which is {link}",
      kind: :warning,
      duration: 0s,
    )
  }
}

pub view ShareButton() {
  <button class="ghost" on.click={copy_link()}><Icon name={icons.link}/>"Copy link"</button>
}
