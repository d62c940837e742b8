import site
import widgets/toasts
import ./views/filter_panel { FilterPanel }
import ./views/verdict { VerdictBanner }

const config = site.Config { base: "./" }

view Page() {
  <div class="lab">
    <header class="masthead">
      <span class="logo" aria-hidden="true">
        <i class="is-yes"></i><i class="is-unknown"></i><i class="is-no"></i>
      </span>
      <h1>"Query Filter Rewrite Lab"</h1>
      <p class="muted">"Rewrite a WHERE clause, and see whether it survives NULL."</p>
    </header>
    <main>
      <VerdictBanner/>
      <div class="pair">
        <FilterPanel side={:original}/>
        <FilterPanel side={:rewrite}/>
      </div>
    </main>
    <toasts.ToastList/>
  </div>
}
