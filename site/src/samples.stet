// The few values worth trying in a column: missing, and on, between and beyond the constants.
//
// A test only asks whether a value is missing, and which side of a constant it's on. So every value
// has a stand-in among these samples, which no test can tell from it.
import ./conditions { Condition }
import ./rows { Column, Constant }
import ./tables { Definition }

part lemmas/samples

// What one test compares its column with. It's none for `= NULL` and IS NULL.
pub type Mark = Constant?

pub spec fn has_mark(condition: Condition, column: Column, mark: Mark) -> Bool {
  match condition {
    :fixed(_) => false
    :compare(tested, _, constant) => tested == column and constant == mark
    :null_test(tested, _) => tested == column and mark is none
    :negation(inner) | :not_true(inner) => has_mark(inner, column, mark)
    :group(_, parts) => any part in parts { has_mark(part, column, mark) }
  }
}

pub spec fn look_alike(a: Int?, b: Int?, mark: Mark) -> Bool {
  (some(x), some(y)) = (a, b) else return a == b
  constant = mark else return true
  (x < constant) == (y < constant) and (x > constant) == (y > constant)
}

pub fn marks(condition: Condition, column: Column) -> List<Mark> {
  claim every mark: Mark {
    if has_mark(condition, column, mark) { result.has(mark) }
  }

  match condition {
    :compare(tested, _, constant) if tested == column => [constant]
    :null_test(tested, _) if tested == column => [none]
    :negation(inner) | :not_true(inner) => marks(inner, column)
    :group(_, parts) => parts.flat_map(part => marks(part, column))
    else => []
  }
}

// One column's number line, with the marks of both filters on it.
pub data Axis { column: Column, definition: Definition, marks: List<Mark> }

// The sample that's tried in place of this value.
pub fn Axis.stand_in(self, value: Int?) -> Int? {
  claim every mark in @marks { look_alike(value, result, mark) }
  claim if result is none { value is none }

  if @marks.is_empty() { return Int(@definition.kind.typical) }
  number = try value
  @pick(@nearest_below(number), @nearest_above(number))
}

fn Axis.pick(self, below: Constant?, above: Constant?) -> Int {
  match (below, above) {
    (some(low), some(high)) => low + (high - low) / 2
    (some(low), none) => low + @definition.kind.one
    (none, some(high)) => high - @definition.kind.one
    (none, none) => @definition.kind.typical
  }
}

// The largest constant that's no more than the number.
fn Axis.nearest_below(self, number: Int) -> Constant? {
  claim if result is some(found) { @marks.has(result) and found <= number }
  claim every mark in @marks {
    if mark is some(constant) and constant <= number { result is some(found) and constant <= found }
  }

  var nearest: Constant? = none
  for mark in @marks {
    if mark is some(constant) and constant <= number {
      nearest = max(nearest else constant, constant)
    }
  }

  nearest
}

// The smallest constant that's no less than the number.
fn Axis.nearest_above(self, number: Int) -> Constant? {
  claim if result is some(found) { @marks.has(result) and found >= number }
  claim every mark in @marks {
    if mark is some(constant) and constant >= number { result is some(found) and constant >= found }
  }

  var nearest: Constant? = none
  for mark in @marks {
    if mark is some(constant) and constant >= number {
      nearest = min(nearest else constant, constant)
    }
  }

  nearest
}

// The missing value comes first, and then the numbers in order. A column that neither filter tests
// has just one sample.
pub fn Axis.samples(self) -> List<Int?> {
  claim every value: Int? { result.has(@stand_in(value)) }

  // A sample stands for itself, so the one that a student picks is the one that's marked.
  claim every sample in result { @stand_in(sample) == sample }

  var samples: List<Int?> = [@stand_in(none)]
  probes = @probes().sorted()
  for at, probe in probes {
    invariant every done in probes[..at] { samples.has(@stand_in(done)) }

    sample = @stand_in(probe)
    if not samples.has(sample) { samples.push(sample) }
  }

  prove every number: Int { samples.has(@stand_in(number)) } by {
    has_a_probe(self, probes, number)
  }

  samples
}

// A number from each stretch of the line. Zero is for a line that has no constants.
fn Axis.probes(self) -> List<Int> {
  claim covers(result, @marks)

  var probes: List<Int> = [0]
  for mark in @marks {
    if mark is some(constant) { probes.extend([constant - 1, Int(constant), constant + 1]) }
  }

  probes
}

// Why a sample is tried.
pub type Zone = missing | present | below | on | between | above

pub fn Axis.zone(self, value: Int?) -> Zone {
  claim (result == :missing) == (value is none)
  claim (result == :on) == any mark in @marks { mark is some(constant) and value == Int(constant) }

  number = value else return :missing
  match (@nearest_below(number), @nearest_above(number)) {
    (some(low), some(high)) => if low == high { :on } else { :between }
    (some(_), none) => :above
    (none, some(_)) => :below
    (none, none) => :present
  }
}
