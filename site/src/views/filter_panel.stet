// One filter: its tree, its SQL, and what it does with the chosen row.
import icons { Icon }
import extra/code_view
import ../bench { Side }
import ../sql
import ../state/history
import ../state/lab
import ../state/marked_row
import ../state/sandbox
import ./diagram { Diagram }
import ./sql_editor { SqlEditor }

pub view FilterPanel(side: Side) {
  var is_typing = false
  live filter = lab.work.filter(side)

  <section class="panel filter side-{side.name}" aria-label={side.title}>
    <header>
      <h2>{side.title}</h2>
      if @filter.passes(marked_row.row) {
        <span class="fate badge success"><Icon name={icons.check}/>"keeps the row"</span>
      } else {
        <span class="fate badge"><Icon name={icons.x}/>"drops the row"</span>
      }
      // On a phone, the verdict is a screen away from the rewrite.
      if side == :rewrite and not lab.verdict.is_equivalent() {
        <span class="badge danger narrow-only">"not equivalent"</span>
      } else if side == :rewrite {
        <span class="badge success narrow-only">"equivalent"</span>
      }
      <div class="tools">
        if side == :rewrite {
          <RewriteTools/>
        } else if lab.topic != :sandbox {
          <button
            class="ghost small"
            data-tip="Copy both filters to where the original can be edited"
            on.click={edit_in_sandbox()}
          >
            <Icon name={icons.flask_conical}/>"Edit in sandbox"
          </button>
        }
      </div>
    </header>
    <Diagram side={side}/>
    <div class="foot">
      <div class="sql">
        <code_view.Lines
          text="WHERE {sql.write(@filter, lab.table)}"
          language="sql"
          line_numbers={false}
          wrap
        />
      </div>
      if not lab.is_locked(side) {
        <button
          class="ghost small"
          aria-label="Type SQL for the {side.name}"
          on.click={@is_typing = true}
        >
          <Icon name={icons.keyboard}/>"Type SQL"
        </button>
      }
    </div>
    if @is_typing { <SqlEditor side={side} on.close={@is_typing = false}/> }
  </section>
}

action edit_in_sandbox() {
  skip if running

  if await sandbox.open_with(lab.work) { Window.focus("brief") }
}

view RewriteTools() {
  <button
    class="ghost small icon"
    aria-label="Undo"
    data-tip="Undo"
    disabled={not history.can_undo}
    on.click={history.go(:undo)}
  >
    <Icon name={icons.undo_2}/>
  </button>
  <button
    class="ghost small icon"
    aria-label="Redo"
    data-tip="Redo"
    disabled={not history.can_redo}
    on.click={history.go(:redo)}
  >
    <Icon name={icons.redo_2}/>
  </button>
  <button
    class="ghost small"
    data-tip="Start the rewrite again from the original"
    disabled={lab.work.is_following()}
    on.click={lab.copy_original()}
  >
    <Icon name={icons.rotate_ccw}/>"From original"
  </button>
}
