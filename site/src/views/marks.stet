// The small marks that the other views share.
import ../rows { Column, Value }
import ../state/lab
import ../truth { Truth }

pub view TruthTag(truth: Truth) {
  <span class="truth is-{truth.name}">{truth.label}</span>
}

pub view ValueTag(column: Column, value: Value?) {
  <span class="value" class.null={value is none}>{lab.table.get(column).kind.write(value)}</span>
}
