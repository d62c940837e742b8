// A link that carries both filters as SQL, and opens them in the sandbox.
import browser
import icons { Icon }
import router
import widgets/toasts
import ../bench { Bench }
import ../lab
import ../parser
import ../sql

task open_shared_link {
  if router.query("original") is none and router.query("rewrite") is none { return }

  if linked_work() is some(work) {
    lab.open_in_sandbox(work)
  } else {
    toasts.show(
      "The filters in that link couldn't be read. It may have been cut short.",
      kind: :warning,
    )
  }

  // Otherwise a reload would open the link again, over whatever had been done since. The path
  // has to stay, since the site may be in any folder.
  router.replace("?")
}

// It's none if a filter is missing, can't be read or is too large.
fn linked_work() -> Bench? {
  (original, rewrite) = (try router.query("original"), try router.query("rewrite"))
  Bench(parser.parse(original), parser.parse(rewrite)) catch _ { return none }
}

action copy_link() {
  skip if running

  query: Href = "?original={sql.write(lab.pair.original)}&rewrite={sql.write(lab.pair.rewrite)}"
  link = "{window.origin}{window.location.pathname}{query}"
  if await Clipboard.write(link) {
    toasts.show("Copied a link to these two filters.", kind: :success)
  } else {
    toasts.show(
      "This browser wouldn't copy the link, which is {link}",
      kind: :warning,
      duration: 0s,
    )
  }
}

pub view ShareButton() {
  <button class="ghost" on.click={copy_link()}><Icon name={icons.link}/>"Copy link"</button>
}
