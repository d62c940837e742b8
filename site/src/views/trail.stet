// The steps that led to the rewrite, each checked against the original.
import icons { Icon }
import ../bench { Step }
import ../checker { Pair }
import ../conditions { Condition }
import ../sql
import ../state/lab

pub view Trail() {
  <section class="panel" aria-label="Your steps">
    <header><h2>"Your steps"</h2></header>
    <div class="panel-body">
      <ol class="trail">
        for index, step in lab.work.steps() key index {
          <TrailStep step={step} original={lab.work.original}/>
        }
      </ol>
      if lab.work.earlier.is_empty() {
        <p class="muted">
          "Each change to the rewrite is listed here, so you can see where it went wrong."
        </p>
      }
    </div>
  </section>
}

view TrailStep(step: Step, original: Condition) {
  live is_wrong =
    not Pair { table: lab.table, original, rewrite: step.filter }.check().is_equivalent()

  <li class={if @is_wrong { "is-no" } else { "is-yes" }}>
    <span class="bead">
      <Icon name={if @is_wrong { icons.equal_not } else { icons.equal }}/>
    </span>
    <div>
      <strong>{step.cause.title()}</strong>
      <small>
        if @is_wrong { "not equivalent" } else { "equivalent" }
      </small>
      <p>{sql.write(step.filter, lab.table)}</p>
    </div>
  </li>
}
