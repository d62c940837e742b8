import site
import ./lab
import ./views/filter_panel { FilterPanel }
import ./views/verdict { VerdictBanner }

const config = site.Config { base: "./" }

view Page() {
  <div class="lab">
    <header class="masthead">
      <span class="logo" aria-hidden="true">
        <i class="is-yes"></i><i class="is-unknown"></i><i class="is-no"></i>
      </span>
      <h1>"Query Filter Rewrite Lab"</h1>
      <p class="muted">"Rewrite a WHERE clause, and see whether it survives NULL."</p>
    </header>
    <main>
      <VerdictBanner/>
      <div class="pair">
        <FilterPanel title="Original" filter={lab.pair.original}/>
        <FilterPanel title="Rewrite" filter={lab.pair.rewrite}/>
      </div>
    </main>
  </div>
}
