// Copying a link to both filters, and opening one in the sandbox.
import browser
import icons { Icon }
import router
import widgets/dialog
import widgets/toasts
import ../copier { Copier }
import ../links { linked_work, query_for }
import ../state/lab
import ../state/sandbox

task open_shared_link {
  (original, rewrite) = (router.query("original"), router.query("rewrite"))
  table = router.query("table")
  if table is none and original is none and rewrite is none { return }

  if linked_work(table, original, rewrite) is some(work) {
    _ = await sandbox.open_with(work)
  } else {
    toasts.show(
      "The table or the filters in that link couldn't be read. It may have been cut short.",
      kind: :warning,
    )
  }

  // Otherwise a reload would open the link again, over whatever had been done since. The path
  // has to stay, since the site may be in any folder.
  router.replace("?")
}

pub view ShareButton() {
  var uncopied: Text? = none

  action copy_link() {
    skip if running

    link = "{window.origin}{window.location.pathname}{query_for(lab.pair)}"
    if await Copier.write(link) is :copied {
      toasts.show("Copied a link to these two filters.", kind: :success)
    } else {
      @uncopied = link
    }
  }

  <button class="ghost" on.click={copy_link()}><Icon name={icons.link}/>"Copy link"</button>
  if @uncopied is some(link) { <CopyByHand link={link} on.close={@uncopied = none}/> }
}

view CopyByHand(link: Str, on.close) {
  <dialog.Dialog aria-label="Copy the link" on.close={on.close()}>
    <h2>"Copy the link"</h2>
    <p>"This browser wouldn't copy it, so select it here and copy it yourself."</p>
    <input aria-label="Link" value={link} readonly autofocus/>
    <footer><button class="primary" on.click={on.close()}>"Done"</button></footer>
  </dialog.Dialog>
}
