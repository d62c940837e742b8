// The banner that says whether the two filters pass the same rows.
import icons { Icon }
import ../checker { Trial }
import ../rows { Row }
import ../state/lab
import ../state/marked_row
import ./marks { TruthTag, ValueTag }

pub view VerdictBanner() {
  live is_wrong = not lab.verdict.is_equivalent()

  <section class="verdict" class.wrong={@is_wrong} role="status" aria-label="Verdict" tabindex="-1">
    <span class="seal">
      <Icon name={if @is_wrong { icons.equal_not } else { icons.equal }}/>
    </span>
    match lab.verdict {
      :identical => <Identical/>
      :same_rows(trial) => <SameRows trial={trial}/>
      :different(trial) => <Different trial={trial}/>
    }
  </section>
}

view Identical() {
  live tried = lab.tally.rows

  <div class="finding">
    <h2>"Equivalent"</h2>
    <p>
      "The filters agree on every possible row. It took {@tried.with_noun("sample row", "sample rows")} to be sure."
    </p>
    <Dependence/>
  </div>
}

view SameRows(trial: Trial) {
  <div class="finding">
    <h2>"Equivalent, but don't negate them"</h2>
    <p>
      "The same rows pass. But here the original is " <TruthTag truth={trial.original}/>
      " and the rewrite is " <TruthTag truth={trial.rewrite}/> ", so under a NOT they would differ."
    </p>
    <Dependence/>
  </div>
  <Witness row={trial.row}/>
}

view Dependence() {
  if lab.pair.depends_on_rules() { <p class="depends">"This depends on the table's rules."</p> }
}

view Different(trial: Trial) {
  <div class="finding">
    <h2>
      if trial.row.missing_count() == 0 {
        "Not equivalent, even with nothing missing"
      } else {
        "Not equivalent, but only when a value is missing"
      }
    </h2>
    <p>
      "For this row the original is " <TruthTag truth={trial.original}/> " and the rewrite is "
      <TruthTag truth={trial.rewrite}/>
      if trial.rewrite == :yes {
        ", so the rewrite lets it slip in."
      } else {
        ", so the rewrite loses it."
      }
    </p>
  </div>
  <Witness row={trial.row}/>
}

view Witness(row: Row) {
  if marked_row.row != row {
    <button class="small" on.click={marked_row.choose(row)}>"Mark it on the trees"</button>
  }
  <dl class="witness">
    for column in lab.table.columns() {
      <div>
        <dt>{lab.table.get(column).name}</dt>
        <dd><ValueTag column={column} value={row.get(column)}/></dd>
      </div>
    }
  </dl>
}
