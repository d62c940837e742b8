// The sandbox's table, and the dialog that changes it.
import icons { Icon }
import widgets/dialog
import ../constants { Kind }
import ../drafts { BadTable, Draft, count_advice, drafts_of }
import ../state/lab
import ../state/sandbox
import ../tables { max_columns }

pub view TablePanel() {
  var is_editing = false

  <section class="panel own-table" aria-label="The table">
    <h2>"The table"</h2>
    <dl>
      for column in lab.table.definitions key column.name {
        <div><dt>{column.name}</dt><dd>{column.in_words()}</dd></div>
      }
    </dl>
    <button class="ghost small" on.click={@is_editing = true}>
      <Icon name={icons.pencil}/>"Edit table"
    </button>
    if @is_editing { <TableEditor on.close={@is_editing = false}/> }
  </section>
}

view TableEditor(on.close) {
  // The table that the fields started from.
  var shown = lab.table
  var columns = drafts_of(lab.table)

  // A reason is shown only until a field changes.
  var refused: (List<Draft>, Text)? = none

  // On a phone, the reason may be a screen below the field that has the focus.
  fn refuse(reason: Str) {
    @refused = (@columns, reason)
    Window.scroll_into_view("table-reason")
  }

  action submit() {
    skip if running

    is_used = await sandbox.change_table(@shown, @columns) catch refusal {
      match refusal {
        BadTable(bad) => return refuse(bad.reason)
        sandbox.ChangedElsewhere(_) => return start_again()
      }
    }

    if is_used { await on.close() }
  }

  fn start_again() {
    (@shown, @columns) = (lab.table, drafts_of(lab.table))
    refuse("The table was changed in another tab.")
  }

  fn add_column() {
    if @columns.size == max_columns { return refuse(count_advice) }

    @columns.push(Draft {})
    Window.focus("column-name-{@columns.size}")
  }

  fn remove_column(index: Size) {
    @columns.remove(index)
    Window.focus("add-column")
  }

  <dialog.AlertDialog class="table-editor" aria-label="Your table" on.close={on.close()}>
    <form on.submit={submit()}>
      <h2>"Your table"</h2>
      for index in 0..@columns.size {
        <ColumnFields
          number={index + 1}
          draft={edit @columns[index]}
          on.remove={remove_column(index)}
        />
      }
      if @refused is some((tried, reason)) and tried == @columns {
        <p id="table-reason" class="alert danger" role="alert">{reason}</p>
      }
      <footer>
        <button id="add-column" type="button" on.click={add_column()}>
          <Icon name={icons.plus}/>"Add a column"
        </button>
        <button type="button" on.click={on.close()}>"Cancel"</button>
        <button class="primary">"Use this table"</button>
      </footer>
    </form>
  </dialog.AlertDialog>
}

view ColumnFields(number: Int, edit draft: Draft, on.remove) {
  <div class="column" role="group" aria-label="Column {number}">
    <label>
      "Name"
      <input
        id="column-name-{number}"
        aria-label="Name of column {number}"
        autocomplete="off"
        autocapitalize="none"
        spellcheck="false"
        value={edit @draft.name}
      />
    </label>
    <label>
      "Kind"
      <select aria-label="Kind of column {number}" value={edit @draft.kind}>
        for kind in Kind.all { <option value={kind.name}>{kind.label}</option> }
      </select>
    </label>
    if @draft.kind != :text {
      <EndField label="Lowest" number={number} text={edit @draft.lowest}/>
      <EndField label="Highest" number={number} text={edit @draft.highest}/>
    }
    <label class="required">
      <input
        type="checkbox"
        aria-label="Column {number} is NOT NULL"
        checked={edit @draft.is_required}
      />
      "NOT NULL"
    </label>
    <button
      type="button"
      class="ghost icon remove"
      aria-label="Remove column {number}"
      on.click={on.remove()}
    >
      <Icon name={icons.trash}/>
    </button>
  </div>
}

view EndField(label: Str, number: Int, edit text: Text) {
  <label>
    {label}
    <input
      aria-label="{label} of column {number}"
      placeholder="no limit"
      autocomplete="off"
      value={edit @text}
    />
  </label>
}
