// Decides whether two filters pass the same rows, by trying every mix of their columns' samples.
import ./conditions { Condition }
import ./constants { Constant }
import ./meaning {
  agree_on, comes_out, is_allowed, is_no_odder, may_hold, pass_the_same_rows, passes_just_one,
}
import ./negation { push_every_not }
import ./rows { Column, Row, Value }
import ./samples { Axis, constants_of, has_constant, is_as_plain, look_alike }
import ./search { Branch, branch_out, merge }
import ./tables { Table }
import ./truth { Truth }

part lemmas/checker

pub data Pair { table: Table, original: Condition, rewrite: Condition }

// What each filter says of one row.
pub data Trial { row: Row, original: Truth, rewrite: Truth }

pub type Verdict =
  | identical         // They give every row the same truth value.
  | same_rows(Trial)  // They pass the same rows, but here one is false and the other unknown.
  | different(Trial)  // This row passes just one of them.

// Whatever says "equivalent" goes by this, so that no two parts of the page disagree.
pub fn Verdict.is_equivalent(self) -> Bool { self is not :different(_) }

pub fn Trial.is_counterexample(self) -> Bool { (@original == :yes) != (@rewrite == :yes) }

pub fn Pair.axis(self, column: Column) -> Axis {
  claim result.column == column and result.definition == @table.get(column)
  claim every constant: Constant? {
    if has_constant(@original, column, constant) or has_constant(@rewrite, column, constant) {
      result.constants.has(constant)
    }
  }

  Axis {
    column,
    definition: @table.get(column),
    constants: constants_of(@original, column) + constants_of(@rewrite, column),
  }
}

pub fn Pair.trial(self, row: Row) -> Trial {
  // The verdict and the map name each filter's value, so the two mustn't change places.
  claim result.row == row
  claim result.original == @original.evaluate(row) and result.rewrite == @rewrite.evaluate(row)
  claim result.is_counterexample() == passes_just_one(@original, @rewrite, row)

  Trial { row, original: @original.evaluate(row), rewrite: @rewrite.evaluate(row) }
}

// The sample row that's tried in place of this one.
pub fn Pair.stand_in(self, row: Row) -> Row {
  // Whatever row was marked before the table changed, the one that's marked now is allowed.
  claim is_allowed(@table, result)

  Row {
    first: @axis(:first).stand_in(row.first),
    second: @axis(:second).stand_in(row.second),
    third: @axis(:third).stand_in(row.third),
    fourth: @axis(:fourth).stand_in(row.fourth),
  }
}

fn Pair.samples(self, column: Column) -> List<Value?> {
  claim result == @axis(column).samples() and are_enough(self, column, result)

  @axis(column).samples()
}

// Between them, these stand for every mix of the samples.
fn Pair.branches(self) -> List<Branch> {
  claim every branch in result { is_allowed(@table, branch.row) }

  // Each is a row of the map.
  claim every branch in result {
    every column: Column { @axis(column).samples().has(branch.row.get(column)) }
  }

  claim every row: Row {
    if is_allowed(@table, row) {
      any branch in result { stands_for(self, branch.row, row) }
    }
  }

  // Without their NOTs, the filters are smaller and more often alike.
  (original, rewrite) = (push_every_not(@original), push_every_not(@rewrite))
  var branches: List<Branch> = [Branch { row: @table.typical_row(), count: 1, original, rewrite }]
  all_samples = Column.all.map(column => @samples(column))
  for done, column in Column.all {
    invariant is_complete(self, branches, done)
    invariant every branch in branches { is_sampled(all_samples, branch.row, done) }

    samples = all_samples[done]
    proof stays_complete(self, branches, column, samples)
    proof stays_sampled(all_samples, branches, column)
    grown = branch_out(branches, column, samples)
    proof merging_keeps_complete(self, grown, done + 1)
    branches = merge(grown)
  }

  prove every row: Row {
    if is_allowed(@table, row) {
      any branch in branches { stands_for(self, branch.row, row) }
    }
  } by {
    if is_allowed(@table, row) { has_a_branch(self, branches, row) }
  }

  branches
}

// How many sample rows there are, and how many of them pass just one filter.
pub data Tally { rows: Int, counterexamples: Int }

pub fn Pair.tally(self) -> Tally {
  branches = @branches()
  wrong = branches.filter(branch => @trial(branch.row).is_counterexample())
  Tally { rows: branches.sum(it => it.count), counterexamples: wrong.sum(it => it.count) }
}

pub fn Pair.check(self) -> Verdict {
  // A counterexample really passes one filter and fails the other.
  claim if result is :different(trial) { passes_just_one(@original, @rewrite, trial.row) }
  claim if result is :different(trial) | :same_rows(trial) { is_allowed(@table, trial.row) }

  // If any allowed row would be a counterexample, then one is found. It has fewer missing values,
  // or as many and no more negative ones.
  claim every row: Row {
    if is_allowed(@table, row) and passes_just_one(@original, @rewrite, row) {
      result is :different(trial) and is_no_odder(trial.row, row)
    }
  }

  // This verdict warns that the filters would differ under a NOT, and at its row they would.
  claim if result is :same_rows(trial) {
    passes_just_one(:negation(@original), :negation(@rewrite), trial.row)
  }

  claim result.is_equivalent() == pass_the_same_rows(@table, @original, @rewrite)
  claim (result is :identical) == every row: Row {
    if is_allowed(@table, row) { agree_on(@original, @rewrite, row) }
  }

  claim if result is :different(trial) | :same_rows(trial) {
    trial == @trial(trial.row) and trial.original != trial.rewrite
  }

  rows = @branches().map(branch => branch.row)

  var verdict = Verdict.identical
  for at, row in rows {
    // Only a counterexample makes the filters different.
    invariant if verdict is :different(found) { found.is_counterexample() }

    // The verdict's trial is a real one, in which the filters disagree.
    invariant if verdict is :different(found) | :same_rows(found) {
      found == @trial(found.row) and found.original != found.rewrite
    }

    invariant if verdict is :different(found) | :same_rows(found) { is_allowed(@table, found.row) }
    invariant every done in rows[..at] { not is_news(@trial(done), verdict) }

    trial = @trial(row)
    if is_news(trial, verdict) {
      verdict = if trial.is_counterexample() { :different(trial) } else { :same_rows(trial) }
    }
  }

  verdict
}

pub fn Pair.depends_on_rules(self) -> Bool {
  claim result
    == (pass_the_same_rows(@table, @original, @rewrite)
      and not pass_the_same_rows(@table.without_rules(), @original, @rewrite))

  unruled = Pair { ..self, table: @table.without_rules() }
  unruled.table != @table and @check().is_equivalent() and not unruled.check().is_equivalent()
}

// Whether a trial says more than the verdict so far.
fn is_news(trial: Trial, verdict: Verdict) -> Bool {
  match verdict {
    :identical => trial.original != trial.rewrite
    :same_rows(best) => trial.is_counterexample()
      or (trial.original != trial.rewrite and trial.row.oddness() < best.row.oddness())
    :different(best) => trial.is_counterexample() and trial.row.oddness() < best.row.oddness()
  }
}
