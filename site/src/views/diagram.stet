// A condition drawn as a circuit. Each part is marked with its value for the chosen row.
import ../conditions { Condition }
import ../lab
import ../sql
import ../tree
import ./marks { TruthTag }

// A tree with more levels is too wide to branch sideways, and is drawn as an outline.
const most_levels_sideways = 4

pub view Diagram(filter: Condition) {
  <div class="diagram">
    <div class.shallow={tree.levels(filter) <= most_levels_sideways}><Node node={filter}/></div>
  </div>
}

view Node(node: Condition) {
  live truth = node.evaluate(lab.row)

  <div class="node is-{@truth.name}">
    if tree.is_test(node) {
      <div class="test"><code>{sql.write(node)}</code><TruthTag truth={@truth}/></div>
    } else {
      <div class="gate">{gate_label(node)}<TruthTag truth={@truth}/></div>
      <div class="parts" role="group" aria-label="Parts of {gate_label(node)}">
        for index, part in tree.parts_of(node) key index { <Node node={part}/> }
      </div>
    }
  </div>
}

fn gate_label(node: Condition) -> Text {
  match node {
    :group(joiner, _) => joiner.label
    :not_true(_) => "IS NOT TRUE"
    else => "NOT"
  }
}
