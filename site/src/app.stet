import site
import widgets/dialog
import widgets/tabs
import widgets/toasts
import widgets/tooltips
import ./copier { BrowserCopier, Copier }
import ./state/history
import ./state/lab
import ./undo_keys
import ./views/course { Brief, ExerciseTabs }
import ./views/filter_panel { FilterPanel }
import ./views/primer { PrimerButton }
import ./views/row_map { RowMap }
import ./views/row_picker { RowPicker }
import ./views/sharing { ShareButton }
import ./views/table_panel { TablePanel }
import ./views/trail { Trail }
import ./views/verdict { VerdictBanner }

with Copier = BrowserCopier {}

const config = site.Config { base: "./" }

view Page() {
  fn hear(key: KeyEvent) {
    if undo_keys.on_page(key) is some(direction) { history.go(direction) }
  }

  <div class="lab" on.keydown={hear(event)}>
    <header class="masthead">
      <span class="logo" aria-hidden="true">
        <i class="is-yes"></i><i class="is-unknown"></i><i class="is-no"></i>
      </span>
      <h1>"Query Filter Rewrite Lab"</h1>
      <p class="muted">"Rewrite a WHERE clause, and see whether it survives NULL."</p>
      <div class="extras"><PrimerButton/><ShareButton/></div>
    </header>
    <main>
      <ExerciseTabs/>
      <tabs.Panel id="course"><Workbench key={lab.topic}/></tabs.Panel>
    </main>
    <dialog.ConfirmDialog/>
    <tooltips.Tooltips/>
    <toasts.ToastList/>
  </div>
}

view Workbench() {
  <div class="workbench">
    <Brief exercise={lab.topic.exercise()}/>
    if lab.topic == :sandbox { <TablePanel/> }
    <VerdictBanner/>
    <div class="pair"><FilterPanel side={:original}/><FilterPanel side={:rewrite}/></div>
    <div class="pair">
      <div class="pile"><RowPicker/><Trail/></div>
      <RowMap/>
    </div>
  </div>
}
