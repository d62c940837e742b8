// A student's work: a table, an original filter, and the steps that led to its rewrite.
import json { Json }
import ./checker { Pair }
import ./conditions { Condition }
import ./conversion { TableChange, is_written_for }
import ./laws { Law }
import ./meaning { means_the_same, pass_the_same_rows }
import ./rows { Column }
import ./shape { is_no_deeper_than, tests_in }
import ./tables { Table, shop }
import ./titles { Cause, law_title, typed_sql }
import ./tree

pub table Side | title: Str {
  original     | "Original"
  rewrite      | "Rewrite"
}

// The rewrite as it was after one step.
pub data Step { cause: Cause, filter: Condition }
pub Step is Json

pub type Bench {
  pub readonly original: Condition,
  pub readonly earlier: List<Step>,
  pub readonly latest: Step,
  // The rewrite stands on its own, even if the original has since been edited to match it.
  is_detached: Bool = false,
  // The latest step is a run of free edits, which the next one may join.
  is_in_run: Bool = false,
  // The shop's table isn't saved, so that an older page in another tab can still read such work.
  own_table: Table? = none,
}
  // No edit or law changes the table.
  claim every method { @own_table == old @own_table }
  // Other files can't build or change a Bench, so no edit, law or link gets past the size limit.
  claim every method {
    if is_within_limit(old self) { is_within_limit(self) }
  }
  // Once a rewrite stands on its own, no change lets the original overwrite it.
  claim every method {
    if @is_following() { old @is_following() }
  }
  // When the rewrite goes from right to wrong, the two filters are the last two steps, and the
  // wrong one is finished.
  claim every method {
    if @original == old @original and is_right(old self) and not is_right(self) {
      @earlier == old @earlier + [old @latest] and not @is_in_run
    }
  }
  // A finished step is never changed or reopened, unless it's a copy that follows the original.
  claim every method {
    if not old @is_in_run and not old @is_following() {
      @earlier == old @earlier + [old @latest] or (@latest == old @latest and not @is_in_run)
    }
  }
  // A step that has another after it is never changed.
  claim every method {
    @earlier == old @earlier or @earlier == old @earlier + [old @latest]
  }

pub Bench is Json

pub spec fn is_within_limit(bench: Bench) -> Bool {
  is_small(bench.original)
    and is_small(bench.latest.filter)
    and every step in bench.earlier { is_small(step.filter) }
}

spec fn is_small(filter: Condition) -> Bool {
  tests_in(filter) <= 16 and is_no_deeper_than(filter, 8)
}

spec fn is_right(bench: Bench) -> Bool {
  pass_the_same_rows(bench.table(), bench.original, bench.latest.filter)
}

// Only a bench that was read from storage can be past the size limit.
pub fn Bench.fits(self) -> Bool {
  claim result == is_within_limit(self)

  tree.fits(@original)
    and tree.fits(@latest.filter)
    and @earlier.all(step => tree.fits(step.filter))
}

// Only a bench that was read from storage can have a filter that its table doesn't suit.
pub fn Bench.suits_table(self) -> Bool {
  is_written_for(@original, @table())
    and @steps().all(step => is_written_for(step.filter, @table()))
}

pub data TooLarge {}

pub fn Bench.new(original: Condition, rewrite: Condition, table: Table = shop) -> Bench {
  claim succeeds == (tree.fits(original) and tree.fits(rewrite))
  claim if succeeds {
    result.original == original and result.latest.filter == rewrite and is_within_limit(result)
  }

  claim if succeeds { result.table() == table }

  if not (tree.fits(original) and tree.fits(rewrite)) { fail TooLarge {} }
  latest = Step { cause: :start, filter: rewrite }
  Bench { original, earlier: [], latest, own_table: unless_shop(table) }
}

fn unless_shop(table: Table) -> Table? {
  if table == shop { none } else { table }
}

// The same work on a changed table. It's none if a filter or a step can't be written for that.
pub fn Bench.with_table(self, table: Table, sources: [Column?]) -> Bench? {
  spec asked = TableChange { before: @table(), after: table, sources }
  claim (result is not none)
    == (asked.convert(@original) is not none
      and every step in @steps() { step.converted(asked) is not none })

  // Both filters and every step say what they said, and no step is added or lost.
  claim if result is some(after) {
    after.table() == table
      and asked.restates(@original, after.original)
      and asked.restates(@latest.filter, after.latest.filter)
      and after.earlier.size == @earlier.size
      and every at, step in @earlier { asked.restates(step.filter, after.earlier[at].filter) }
  }

  claim if result is some(after) {
    after.is_detached == @is_detached and after.is_in_run == @is_in_run
  }

  claim if result is some(after) and is_within_limit(self) { is_within_limit(after) }

  change = TableChange { before: @table(), after: table, sources }

  var earlier = List<Step>()
  for at, step in @earlier {
    invariant earlier.size == at
    invariant every done in 0..at { @earlier[done].converted(change) == earlier[done] }

    earlier.push(try step.converted(change))
  }

  (original, latest) = (try change.convert(@original), try @latest.converted(change))
  Bench { ..self, original, earlier, latest, own_table: unless_shop(table) }
}

fn Step.converted(self, change: TableChange) -> Step? {
  claim if result is some(after) { change.convert(@filter) == after.filter }
  claim if result is some(after) and is_small(@filter) { is_small(after.filter) }

  Step { cause: try @cause.converted(change), filter: try change.convert(@filter) }
}

// The same original, with its rewrite started afresh as a copy.
pub fn Bench.started_over(self) -> Bench {
  claim result.original == @original and result.table() == @table() and result.is_following()
  claim if is_within_limit(self) { is_within_limit(result) }

  Bench {
    ..self,
    earlier: [],
    latest: Step { cause: :start, filter: @original },
    is_detached: false,
    is_in_run: false,
  }
}

pub fn Bench.table(self) -> read Table {
  if @own_table is some(table) { table } else { shop }
}

pub fn Bench.pair(self) -> Pair {
  // The filters that are checked are those that are drawn.
  claim result.original == @filter(:original) and result.rewrite == @filter(:rewrite)
  claim result.table == @table()

  Pair { table: @table(), original: @original, rewrite: @latest.filter }
}

pub fn Bench.filter(self, side: Side) -> Condition {
  if side == :original { @original } else { @latest.filter }
}

pub fn Bench.steps(self) -> List<Step> { @earlier + [@latest] }

// A rewrite that began as a copy follows the original as that's built, until it's touched.
pub fn Bench.is_following(self) -> Bool {
  // The other claims go by this, so it mustn't let the original overwrite a different rewrite.
  claim if result { @latest.filter == @original }

  not @is_detached and @earlier.is_empty() and @latest.filter == @original
}

// It does nothing if the law doesn't fit that place in the rewrite.
pub fn Bench.apply_law(edit self, law: Law, place: [Size]) {
  claim @original == old @original
  claim means_the_same(@latest.filter, old @latest.filter)
  claim if fails { identical(self, old self) }

  // A law that fits is applied, unless its outcome is too large.
  claim if law.apply(old @latest.filter, place) is some(after) {
    if tree.fits(after) { succeeds and @latest.filter == after } else { fails }
  }

  // A law's step is finished at once.
  claim identical(self, old self) or (@earlier == old @earlier + [old @latest] and not @is_in_run)

  node = tree.find(@latest.filter, place) else return
  filter = law.apply(@latest.filter, place) else return
  if not tree.fits(filter) { fail TooLarge {} }

  title = law_title(law, node, @table())
  @earlier.push(@latest)
  @latest = Step { cause: :titled(title), filter }
  @is_in_run = false
}

// A run of free edits to the rewrite counts as one step. Typed SQL is a step of its own, and so is
// the edit that makes a right rewrite wrong.
pub fn Bench.set(edit self, side: Side, filter: Condition, is_typed: Bool = false) {
  claim if fails { identical(self, old self) } else { @filter(side) == filter }
  claim succeeds == tree.fits(filter)
  claim if side == :rewrite { @original == old @original }
  claim if side == :original and not old @is_following() { @latest == old @latest }

  // Only a change to the rewrite makes a step or ends a run.
  spec is_step = succeeds and side == :rewrite and filter != old @latest.filter
  claim if not is_step { @earlier == old @earlier and @is_in_run == old @is_in_run }

  spec stands_alone = is_typed
    or (is_right(old self) and not pass_the_same_rows((old self).table(), old @original, filter))
  claim if is_step {
    @latest.cause == (if is_typed { :titled("Typed SQL") } else { :by_hand })
      and @is_in_run == not stands_alone
      and (@earlier == old @earlier) == (old @is_in_run and not stands_alone)
  }

  if not tree.fits(filter) { fail TooLarge {} }
  if filter == @filter(side) { return }

  @is_detached = side == :rewrite or not @is_following()
  if side == :original {
    if @is_following() { @latest.filter = filter }
    @original = filter
  } else {
    is_own_step = is_typed or (@accepts(@latest.filter) and not @accepts(filter))
    if is_own_step or not @is_in_run { @earlier.push(@latest) }
    @latest = Step { cause: if is_typed { typed_sql } else { :by_hand }, filter }
    @is_in_run = not is_own_step
  }
}

fn Bench.accepts(self, rewrite: Condition) -> Bool {
  Pair { table: @table(), original: @original, rewrite }.check().is_equivalent()
}
