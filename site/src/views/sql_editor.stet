// A dialog for typing a filter as SQL.
import extra/code_view { CodeField, Mark }
import widgets/dialog
import ../bench { Side }
import ../parser { Mistake }
import ../sql
import ../state/lab
import ../tree

pub view SqlEditor(side: Side, on.close) {
  var text = sql.write_lines(lab.work.filter(side), lab.table)

  // A mistake is shown only until the text changes, so that half a word isn't scolded.
  var refused: (Text, Mistake)? = none
  live mistake = if @refused is some((tried, found)) and tried == @text {
    some(found)
  } else {
    none
  }

  live marks: List<Mark> = if @mistake is some(found) { [mark_at(@text, found.offset)] } else { [] }

  live constants = if lab.table.definitions.any(it => it.kind == :text) {
    "a constant, such as 18 or 'closed',"
  } else {
    "a number"
  }

  fn submit() {
    filter = parser.parse(@text, lab.table) catch found {
      @refused = (@text, found)
      return
    }

    if not tree.fits(filter) {
      @refused = (@text, Mistake { message: lab.size_advice, offset: @text.size })
      return
    }

    lab.set_filter(side, filter, is_typed: true)
    on.close()
  }

  // A CodeField keeps Tab for indenting until Escape is pressed, but here Escape closes the dialog.
  fn leave_on_tab(key: KeyEvent) {
    if key.key != "Tab" { return }
    key.prevent_default()
    Window.focus(if key.shift { "use-sql" } else { "cancel-sql" })
  }

  <dialog.AlertDialog class="sql-editor" aria-label="Type the {side.name}" on.close={on.close()}>
    <form on.submit={submit()}>
      <h2>"Type the {side.name}"</h2>
      <CodeField
        aria-label="SQL"
        language="sql"
        line_numbers={false}
        marks={@marks}
        value={edit @text}
        autofocus
        on.keydown={leave_on_tab(event)}
      />
      if @mistake is some(found) { <p class="alert danger" role="alert">{found.message}</p> }
      <p class="muted">
        "Compare {lab.table.names_in_words()} with {@constants} or NULL. You can use AND, OR, NOT, "
        "IS NULL, IS NOT NULL, IS NOT TRUE, IN and BETWEEN."
      </p>
      <footer>
        <button id="cancel-sql" type="button" on.click={on.close()}>"Cancel"</button>
        <button id="use-sql" class="primary">"Use this filter"</button>
      </footer>
    </form>
  </dialog.AlertDialog>
}

// Marks the word that starts at this offset.
fn mark_at(typed: Str, offset: Size) -> Mark {
  text = parser.with_plain_spaces(typed).into_bytes()
  before = text[..offset]
  start = if before.find_last('\n') is some(newline) { offset - newline - 1 } else { offset }
  length = text[offset..].find_where(byte => byte.is_space()) else (text.size - offset)
  Mark { line: before.count(byte => byte == '\n') + 1, start, end: start + length }
}

expect mark_at("price > 1\nAND cost > 2", 14) == Mark { line: 2, start: 4, end: 8 }
expect mark_at("cost\u{a0}> 2", 0) == Mark { line: 1, start: 0, end: 4 }
