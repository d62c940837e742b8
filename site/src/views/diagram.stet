// A condition drawn as a circuit. Each part is marked with its value for the chosen row.
import icons { Icon }
import ../bench { Side }
import ../conditions { Condition }
import ../sql
import ../state/lab
import ../state/marked_row
import ../tree { Place }
import ../truth { Truth }
import ./marks { TruthTag }
import ./node_menu { NodeMenu }
import ./test_fields { TestFields }

// These are typical widths in pixels. A gate's includes its wires.
const gate_width = 92
const locked_test_width = 200
const editable_test_width = 295

fn sideways_width(side: Side) -> Int {
  test_width = if lab.is_locked(side) { locked_test_width } else { editable_test_width }
  (tree.levels(lab.work.filter(side)) - 1) * gate_width + test_width
}

pub view Diagram(side: Side) {
  live filter = lab.work.filter(side)

  // Both trees get the same layout, so that they're easy to compare.
  live width = max(sideways_width(:original), sideways_width(:rewrite))

  <div class="diagram">
    // A container query can't read a variable, so the width that the tree needs is passed as 1em.
    <div class="room" style.font-size="{@width}px">
      <div class="circuit"><Node side={side} node={@filter} place={[]}/></div>
    </div>
    if side == :rewrite {
      <p class="tip">"Click AND, OR, NOT or ⋮ for safe rewrites and free edits."</p>
    }
  </div>
}

view Node(side: Side, node: Condition, place: Place) {
  live truth = node.evaluate(marked_row.row)

  <div class="node is-{@truth.name}">
    if lab.is_locked(side) {
      <LockedBox node={node} truth={@truth}/>
    } else {
      <EditableBox side={side} node={node} place={place} truth={@truth}/>
    }
    if not tree.is_test(node) {
      <div class="parts" role="group" aria-label="Parts of {caption(node)}">
        for index, part in tree.parts_of(node) key index {
          <Node side={side} node={part} place={place + [index]}/>
        }
      </div>
    }
  </div>
}

view LockedBox(node: Condition, truth: Truth) {
  <div class={if tree.is_test(node) { "test" } else { "gate" }}>
    <span class="caption">{caption(node)}</span>
    <TruthTag truth={truth}/>
  </div>
}

view EditableBox(side: Side, node: Condition, place: Place, truth: Truth) {
  if tree.is_test(node) {
    <div class="test" role="group" aria-label={caption(node)}>
      <TestFields test={node} on.replace={lab.apply_edit(side, :replace(value), place)}/>
      <div class="tail">
        <TruthTag truth={truth}/>
        <NodeMenu side={side} node={node} place={place}>
          <Icon name={icons.ellipsis_vertical}/>
        </NodeMenu>
      </div>
    </div>
  } else {
    <div class="gate">
      <NodeMenu side={side} node={node} place={place}>
        {caption(node)}<Icon name={icons.chevron_down}/>
      </NodeMenu>
      <TruthTag truth={truth}/>
    </div>
  }
}

fn caption(node: Condition) -> Text {
  match node {
    :group(joiner, _) => joiner.label
    :not_true(_) => "IS NOT TRUE"
    :negation(_) => "NOT"
    else => sql.write(node, lab.table)
  }
}
