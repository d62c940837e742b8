// A short lesson on NULL. Its truth tables come from the same code that marks the trees.
import icons { Icon }
import widgets/dialog
import ../truth { Joiner, Truth }
import ./marks { TruthTag }

pub view PrimerButton() {
  var is_open = false

  <button class="ghost" on.click={@is_open = true}>
    <Icon name={icons.book_open}/>"How NULL works"
  </button>
  if @is_open { <Primer on.close={@is_open = false}/> }
}

view Primer(on.close) {
  <dialog.Dialog class="primer" aria-label="How NULL works" on.close={on.close()}>
    <h2 tabindex="-1" autofocus>"SQL has three truth values"</h2>
    <ol>
      <li>
        "NULL is a missing value. Comparing anything with it gives " <TruthTag truth={:unknown}/>
        ", even with = NULL. To ask whether a value is missing, use IS NULL."
      </li>
      <li>
        "NOT leaves unknown as it is. AND and OR have an answer only if their known parts settle it."
        <div class="truth-tables">
          for joiner in Joiner.all { <JoinerTable joiner={joiner}/> }
          <NegationTable/>
        </div>
      </li>
      <li>
        "A row passes only when the whole condition is " <TruthTag truth={:yes}/>
        ". Two filters are equivalent if they pass the same rows."
      </li>
    </ol>
    <h3>"How can a few rows be enough?"</h3>
    <p>
      "A test only asks whether a value is missing, and whether it's below, on or above a constant. "
      "So one value from each stretch of the number line stands for all the others there, and the "
      "lab tries every mix of those. For text, it tries each one that the filters name, and one "
      "that they don't."
    </p>
    <footer><button class="primary" on.click={on.close()}>"Got it"</button></footer>
  </dialog.Dialog>
}

view JoinerTable(joiner: Joiner) {
  <table aria-label={joiner.label}>
    <thead>
      <tr>
        <th class="operation">{joiner.label}</th>
        for right in Truth.all { <th scope="col">{right.letter}</th> }
      </tr>
    </thead>
    <tbody>
      for left in Truth.all {
        <tr>
          <th scope="row">{left.letter}</th>
          for right in Truth.all { <td><TruthTag truth={joiner.combine([left, right])}/></td> }
        </tr>
      }
    </tbody>
  </table>
}

view NegationTable() {
  <table aria-label="Negations">
    <thead>
      <tr>
        <th></th>
        <th class="operation" scope="col">"NOT"</th>
        <th class="operation" scope="col">"IS NOT TRUE"</th>
      </tr>
    </thead>
    <tbody>
      for inner in Truth.all {
        <tr>
          <th scope="row">{inner.letter}</th>
          <td><TruthTag truth={inner.negated()}/></td>
          <td><TruthTag truth={inner.is_not_true()}/></td>
        </tr>
      }
    </tbody>
  </table>
}
