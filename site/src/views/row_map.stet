// Every sample row as a tile, with the original's answer on its left and the rewrite's on its
// right.
import ../checker { Pair, Trial }
import ../rows { Column, Row, Value }
import ../samples { Axis }
import ../state/lab
import ../state/marked_row
import ../truth { Truth }
import ./marks { ValueTag }

// With more rows than this, only the layer that has the marked row is drawn.
const most_tiles = 600

// A map this small has room to be drawn larger.
const most_large_tiles = 36

// The columns run across and down each layer, and there's a layer for each sample of `layered`. All
// the tiles have the marked row's value of `held`.
data Layout { across: Axis, down: Axis, layered: Axis, held: Axis }

// The more samples a column has, the earlier its place.
fn layout_for(pair: Pair) -> Layout {
  axes = Column.all
    .map(column => pair.axis(column))
    .sorted_by(axis => (-axis.samples().size, not axis.is_tested()))
  Layout { across: axes[0], down: axes[1], layered: axes[2], held: axes[3] }
}

pub view RowMap() {
  live tried = lab.tally.rows
  live wrong_count = lab.tally.counterexamples

  live layout = layout_for(lab.pair)
  live layered = @layout.layered
  live held = @layout.held
  live is_crowded = @tried / @held.samples().size > most_tiles and @layered.is_tested()
  live layers: List<Value?> = if @is_crowded {
    [marked_row.row.get(@layered.column)]
  } else {
    @layered.samples()
  }

  <section class="panel" aria-label="Every row tried">
    <header>
      <h2>"Every row tried"</h2>
      <span class="tally muted">
        "{@wrong_count.with_noun("counterexample", "counterexamples")} in {@tried.with_noun("row", "rows")}"
      </span>
    </header>
    <div class="panel-body">
      <div class="layers" class.roomy={@tried <= most_large_tiles and @layers.size == 1}>
        for index, sample in @layers key index {
          <figure>
            if @layered.is_tested() {
              <figcaption>
                "{@layered.definition.name} " <ValueTag column={@layered.column} value={sample}/>
                if @held.is_tested() {
                  ", {@held.definition.name} "
                  <ValueTag column={@held.column} value={marked_row.row.get(@held.column)}/>
                }
              </figcaption>
            }
            <Layer
              across={@layout.across}
              down={@layout.down}
              base={marked_row.row.with_value(@layered.column, sample)}
            />
          </figure>
        }
      </div>
      if @is_crowded {
        <p class="muted">
          "That's too many to draw at once. Pick another {@layered.definition.name} to see its layer."
        </p>
      }
      if @held.samples().size > 1 {
        <p class="muted">
          "These rows all have the same {@held.definition.name}. Pick another to see its rows."
        </p>
      }
      <Legend/>
    </div>
  </section>
}

view Layer(across: Axis, down: Axis, base: Row) {
  <div class="layer">
    <div class="line">
      <span class="side-label">{across.definition.name}</span>
      for index, x in across.samples() key index {
        <span class="top-label"><ValueTag column={across.column} value={x}/></span>
      }
    </div>
    for line, y in down.samples() key line {
      <div class="line">
        <span class="side-label">
          if down.is_tested() {
            if line == 0 { "{down.definition.name} " }
            <ValueTag column={down.column} value={y}/>
          }
        </span>
        for index, x in across.samples() key index {
          row = base.with_value(across.column, x).with_value(down.column, y)
          <span><Tile trial={lab.pair.trial(row)}/></span>
        }
      </div>
    }
  </div>
}

// Tab skips the tiles, since the number lines reach the same rows in far fewer stops.
view Tile(trial: Trial) {
  live values =
    lab.table.columns().map(column => describe(column, trial.row.get(column))).join(", ")
  live label = "{@values}: original {trial.original.label}, rewrite {trial.rewrite.label}"

  <button
    class="plain tile"
    class.counterexample={trial.is_counterexample()}
    tabindex="-1"
    aria-label={@label}
    title={@label}
    aria-pressed={marked_row.row == trial.row}
    on.click={marked_row.choose(trial.row)}
  >
    <Half truth={trial.original}/>
    <Half truth={trial.rewrite}/>
  </button>
}

fn describe(column: Column, value: Value?) -> Text {
  definition = lab.table.get(column)
  "{definition.name} {definition.kind.write(value)}"
}

view Half(truth: Truth) {
  <span class="half is-{truth.name}">{truth.letter}</span>
}

view Legend() {
  <div class="legend muted">
    <span>
      <span class="tile"><Half truth={:no}/><Half truth={:unknown}/></span>"original, then rewrite"
    </span>
    <span>
      <span class="tile counterexample"><Half truth={:unknown}/><Half truth={:yes}/></span>
      "passes just one"
    </span>
    <span>"Click a tile to mark its row on the trees."</span>
  </div>
}
