// A number line for each column, on which to choose the row that's marked on the trees.
import ../samples { Axis }
import ../state/lab
import ../state/marked_row
import ./marks { ValueTag }

pub view RowPicker() {
  <section class="panel" aria-label="The row on the trees">
    <header>
      <h2>"The row on the trees"</h2>
      <span class="muted">"Pick other values, and watch the marks change."</span>
    </header>
    <div class="panel-body">
      for column in lab.table.columns() { <NumberLine axis={lab.pair.axis(column)}/> }
    </div>
  </section>
}

view NumberLine(axis: Axis) {
  live column = axis.column
  live name = axis.definition.name

  <div class="axis" role="group" aria-label="Values of {@name}">
    <div class="name">{@name}<small>{axis.definition.kind.label}</small></div>
    if not axis.is_tested() {
      <p class="muted">"Neither filter tests it, so any value will do."</p>
    } else {
      <div class="stops">
        for index, sample in axis.samples() key index {
          zone = axis.zone(sample)
          <button
            class="plain stop zone-{zone.name}"
            aria-label="Try {@name} {axis.definition.kind.write(sample)}"
            aria-pressed={marked_row.row.get(@column) == sample}
            on.click={marked_row.choose(marked_row.row.with_value(@column, sample))}
          >
            <span class="pill"><ValueTag column={@column} value={sample}/></span>
            <small>{zone.name}</small>
          </button>
        }
      </div>
    }
  </div>
}
