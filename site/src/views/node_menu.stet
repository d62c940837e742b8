// The menu on each part of a tree, with the built-in rewrites that fit there and the free edits.
import icons { Icon }
import widgets/menus
import ../bench { Side }
import ../conditions { Condition }
import ../edits { Edit }
import ../laws { Offer }
import ../sql
import ../state/lab
import ../titles { law_title }
import ../tree { Place }

const free_edits: List<Edit> = [
  :add_test(:all_of), :add_test(:any_of), :switch_joiner, :wrap_in_not, :wrap_in_not_true, :unwrap,
  :move_up, :move_down, :delete,
]

pub view NodeMenu(side: Side, node: Condition, place: Place, children: view()) {
  <menus.Menu
    id={menu_id(side, place)}
    class="ghost opener"
    aria-label="Change {sql.write(node, lab.table)}"
  >
    view label() { children() }
    if side == :rewrite { <Laws node={node} place={place}/> }
    <FreeEdits side={side} node={node} place={place}/>
  </menus.Menu>
}

view Laws(node: Condition, place: Place) {
  live offers = laws.offers(node)

  if not @offers.is_empty() {
    <div class="heading safe"><Icon name={icons.shield_check}/>"Safe rewrites"</div>
  }
  for offer in @offers key offer.law {
    title = law_title(offer.law, node, lab.table)
    <menus.MenuItem
      aria-label={title}
      on.click={
        lab.apply_law(offer.law, place)
        refocus(:rewrite, place)
      }
    >
      <span class="offer">
        <span>{title}</span><small>{sql.write(offer.outcome, lab.table)}</small>
      </span>
    </menus.MenuItem>
  }
}

view FreeEdits(side: Side, node: Condition, place: Place) {
  <div class="heading"><Icon name={icons.pencil}/>"Free edits"</div>
  for index, change in free_edits key index {
    if change.apply(lab.work.filter(side), place, lab.table) is none { continue }
    <menus.MenuItem
      on.click={
        lab.apply_edit(side, change, place)
        refocus(side, place)
      }
    >
      {edit_title(change, node)}
    </menus.MenuItem>
  }
}

fn edit_title(change: Edit, node: Condition) -> Text {
  match change {
    :replace(other) => "Replace with {sql.write(other, lab.table)}"
    :add_test(joiner) => "Add a test with {joiner.label}"
    :wrap_in_not => "Wrap in NOT"
    :wrap_in_not_true => "Wrap in IS NOT TRUE"
    :unwrap => if node is :negation(_) { "Remove this NOT" } else { "Remove this IS NOT TRUE" }
    :switch_joiner => if node is :group(:all_of, _) {
      "Change AND to OR"
    } else {
      "Change OR to AND"
    }
    :move_up => "Move up"
    :move_down => "Move down"
    :delete => "Delete"
  }
}

// A change may remove the button whose menu made it, so the focus goes to the nearest one left.
fn refocus(side: Side, place: [Size]) {
  var nearest = place
  while tree.find(lab.work.filter(side), nearest) is none { nearest = nearest[..nearest.size - 1] }
  Window.focus(menu_id(side, nearest))
}

fn menu_id(side: Side, place: [Size]) -> HtmlName {
  name = side.name + place.map(index => "-{index}").join("")
  "menu-{name}"
}
