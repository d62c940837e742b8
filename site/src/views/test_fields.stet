// The menus and the field of one test: its column, its comparison and its constant.
import widgets/toasts
import ../conditions { Condition, Operator }
import ../constants { Constant }
import ../edits { with_column }
import ../rows { Column }
import ../sql
import ../state/history
import ../state/lab
import ../tables { Definition }
import ../undo_keys

const is_null_label = "IS NULL"
const is_not_null_label = "IS NOT NULL"

pub view TestFields(test: Condition, on.replace: Condition) {
  live column = test.tested_column()

  fn choose_subject(word: Str) {
    chosen = lab.table.find(word) else return on.replace(:fixed(word == "TRUE"))
    on.replace(with_column(test, chosen, lab.table))
  }

  <select
    aria-label="Column"
    value={
      if @column is some(tested) { lab.table.get(tested).name } else { sql.write(test, lab.table) }
    }
    on.change={choose_subject(value)}
  >
    for choice in lab.table.definitions key choice.name { <option>{choice.name}</option> }
    <option>"TRUE"</option>
    <option>"FALSE"</option>
  </select>
  if @column is some(tested) {
    <ComparisonMenu test={test} column={tested} on.replace={on.replace(value)}/>
  }
  if test.comparison() is some(comparison) {
    <ConstantField
      definition={lab.table.get(comparison.column)}
      constant={comparison.constant}
      on.enter={on.replace(Condition.comparing(comparison.column, comparison.operator, value))}
    />
  }
}

view ComparisonMenu(test: Condition, column: Column, on.replace: Condition) {
  live chosen: Text = match test.comparison() {
    some(comparison) => comparison.operator.symbol
    none => if test is :null_test(_, true) { is_null_label } else { is_not_null_label }
  }

  fn choose(label: Str) {
    operator = Operator.all.first_where(it => it.symbol == label)
      else return on.replace(:null_test(column, label == is_null_label))

    constant = if test.comparison() is some(kept) {
      kept.constant
    } else {
      some(lab.table.get(column).typical())
    }

    on.replace(Condition.comparing(column, operator, constant))
  }

  <select aria-label="Comparison" value={@chosen} on.change={choose(value)}>
    for operator in Operator.all {
      if operator.suits(lab.table.get(column).kind) { <option>{operator.symbol}</option> }
    }
    <option>{is_null_label}</option>
    <option>{is_not_null_label}</option>
  </select>
}

// Text that isn't a constant is thrown away, so that the field never disagrees with the verdict.
view ConstantField(definition: Definition, constant: Constant?, on.enter: Constant?) {
  // The typing that hasn't been entered, and that which Ctrl+Z has just taken back.
  var typed: Text? = none
  var taken_back: Text? = none

  // The field stays wide enough for what it refused, until it's typed in again. Otherwise the
  // button beside it would move from under the click that took the focus.
  var refused: Text? = none

  fn finish() {
    @taken_back = none
    text = @typed.take() else return
    entered = constants.parse(text.trim(), definition) catch bad {
      @refused = text
      return toasts.show(bad.advice)
    }

    on.enter(entered)
  }

  fn hear(key: KeyEvent) {
    match undo_keys.in_field(key) {
      some(:undo) => {
        @taken_back = @typed.take()
        if @taken_back is none { history.go(:undo) }
      }
      some(:redo) if @typed is none => if history.can_redo {
        history.go(:redo)
      } else {
        @typed = @taken_back.take()
      }
      else => if key.key == "Enter" { finish() }
    }
  }

  // The Undo in a browser's own menus would bring back typing that has since been entered.
  fn refuse_stale_undo(change: TextEvent) {
    if @typed is none and change.input_type.starts_with("history") { change.prevent_default() }
  }

  <span class="constant" data-refused={@refused}>
    <input
      aria-label="Constant"
      autocomplete="off"
      spellcheck="false"
      value={@typed else definition.kind.write(constant)}
      on.input={(@typed, @refused) = (value, none)}
      on.beforeinput={refuse_stale_undo(event)}
      on.keydown={hear(event)}
      on.change={finish()}
      on.blur={finish()}
    />
  </span>
}
