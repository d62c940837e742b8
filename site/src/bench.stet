// A student's work: an original filter, and the steps that led to its rewrite.
import json { Json }
import ./checker { Pair }
import ./conditions { Condition }
import ./laws { Law }
import ./meaning { means_the_same }
import ./tree

pub table Side | title: Str {
  original     | "Original"
  rewrite      | "Rewrite"
}

pub type Cause = start | by_hand | law(title: Text)
pub Cause is Json

// The rewrite as it was after one step.
pub data Step { cause: Cause, filter: Condition }
pub Step is Json

pub data Bench { original: Condition, earlier: List<Step>, latest: Step }
pub Bench is Json

pub data TooLarge {}

pub fn Bench.new(original: Condition, rewrite: Condition) -> Bench {
  Bench { original, earlier: [], latest: Step { cause: :start, filter: rewrite } }
}

pub fn Bench.pair(self) -> Pair { Pair { original: @original, rewrite: @latest.filter } }

pub fn Bench.filter(self, side: Side) -> Condition {
  if side == :original { @original } else { @latest.filter }
}

pub fn Bench.steps(self) -> List<Step> { @earlier + [@latest] }

// Until the rewrite has been touched, it follows the original as that's built.
pub fn Bench.is_following(self) -> Bool { @earlier.is_empty() and @latest.filter == @original }

// It does nothing if the law doesn't fit that place in the rewrite.
pub fn Bench.apply_law(edit self, law: Law, place: [Size]) {
  claim @original == old @original
  claim means_the_same(@latest.filter, old @latest.filter)
  claim if fails { identical(self, old self) }

  node = tree.find(@latest.filter, place) else return
  filter = law.apply(@latest.filter, place) else return
  if not tree.fits(filter) { fail TooLarge {} }

  @earlier.push(@latest)
  @latest = Step { cause: :law(law.title(node)), filter }
}

// A run of free edits to the rewrite counts as one step.
pub fn Bench.set(edit self, side: Side, filter: Condition) {
  claim if fails { identical(self, old self) } else { @filter(side) == filter }
  claim if side == :rewrite { @original == old @original }

  if not tree.fits(filter) { fail TooLarge {} }
  if filter == @filter(side) { return }

  if side == :original {
    if @is_following() { @latest.filter = filter }
    @original = filter
  } else {
    if @latest.cause != :by_hand { @earlier.push(@latest) }
    @latest = Step { cause: :by_hand, filter }
  }
}
