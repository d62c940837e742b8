// One filter: its tree, its SQL, and what it does with the chosen row.
import icons { Icon }
import extra/code_view
import ../conditions { Condition }
import ../lab
import ../sql
import ./diagram { Diagram }

pub view FilterPanel(title: Str, filter: Condition) {
  <section class="panel filter" aria-label={title}>
    <header>
      <h2>{title}</h2>
      if filter.passes(lab.row) {
        <span class="fate badge success"><Icon name={icons.check}/>"keeps the row"</span>
      } else {
        <span class="fate badge"><Icon name={icons.x}/>"drops the row"</span>
      }
    </header>
    <Diagram filter={filter}/>
    <div class="sql">
      <code_view.Lines text="WHERE {sql.write(filter)}" language="sql" line_numbers={false} wrap/>
    </div>
  </section>
}
