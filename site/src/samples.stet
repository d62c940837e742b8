// The few values worth trying in a column: missing, and on, between and beyond the constants. Of
// texts, they're those that the filters name, and one that they don't.
//
// A test only asks whether a value is missing, and which side of a constant it's on. So every value
// has a stand-in among these samples, which no test can tell from it.
import ./conditions { Condition }
import ./constants { Constant, Number }
import ./meaning { is_negative, may_hold }
import ./rows { Column, Value }
import ./tables { Definition }

part lemmas/samples

// Whether some test of this column has this constant. Here IS NULL counts as having NULL, which is
// none, so that every test has one.
pub spec fn has_constant(condition: Condition, column: Column, constant: Constant?) -> Bool {
  match condition {
    :fixed(_) => false
    :compare(tested, _, some(steps)) => tested == column and constant == some(:number(steps))
    :text_test(tested, _, text) => tested == column and constant == some(:text(text))
    :compare(tested, _, none) | :null_test(tested, _) => tested == column and constant is none
    :negation(inner) | :not_true(inner) => has_constant(inner, column, constant)
    :group(_, parts) => any part in parts { has_constant(part, column, constant) }
  }
}

pub spec fn look_alike(a: Value?, b: Value?, constant: Constant?) -> Bool {
  match (a, b) {
    (some(:number(x)), some(:number(y))) => {
      some(:number(steps)) = constant else return true
      (x < steps) == (y < steps) and (x > steps) == (y > steps)
    }
    (some(:text(x)), some(:text(y))) => {
      some(:text(text)) = constant else return true
      (x == text) == (y == text)
    }
    else => a == b
  }
}

// A sample is missing only for a missing value, and negative only for a negative or missing one.
pub spec fn is_as_plain(sample: Value?, value: Value?) -> Bool {
  value is none or (sample is not none and if is_negative(sample) { is_negative(value) })
}

pub fn constants_of(condition: Condition, column: Column) -> List<Constant?> {
  claim every constant: Constant? {
    if has_constant(condition, column, constant) { result.has(constant) }
  }

  if condition.tested_column() == column { return [condition.comparison()?.constant] }
  match condition {
    :negation(inner) | :not_true(inner) => constants_of(inner, column)
    :group(_, parts) => parts.flat_map(part => constants_of(part, column))
    else => []
  }
}

// One column's number line, with the constants of both filters on it.
pub data Axis { column: Column, definition: Definition, constants: List<Constant?> }

pub fn Axis.is_tested(self) -> Bool { not @constants.is_empty() }

// The sample that's tried in place of this value. Even one that the column can't hold has one.
pub fn Axis.stand_in(self, value: Value?) -> Value? {
  claim may_hold(@definition, result)
  claim if may_hold(@definition, value) {
    every constant in @constants { look_alike(value, result, constant) }
  }

  claim if result is none { value is none }
  claim if may_hold(@definition, value) { is_as_plain(result, value) }

  if not @is_tested() { return @definition.typical() }
  if value is none and not @definition.is_required { return none }
  if @definition.kind == :text {
    return if value is some(:text(text)) and @names(:text(text)) {
      value
    } else {
      :text(@unnamed_text())
    }
  }

  :number(@number_for(if value is some(:number(steps)) { steps } else { @definition.kind.typical }))
}

// The pick may be out of range, but the range's end is then on the same stretch of the line.
fn Axis.number_for(self, number: Int) -> Int {
  held = @definition.nearest_in_range(number)
  (below, above) = (@nearest_below(held), @nearest_above(held))
  picked = @definition.nearest_in_range(@pick(below, above))

  // A student might dismiss a negative value as impossible.
  is_zero_on_stretch = (below, above) == (@nearest_below(0), @nearest_above(0))
  is_zero_allowed = @definition.nearest_in_range(0) == 0
  if picked < 0 and is_zero_on_stretch and is_zero_allowed { 0 } else { picked }
}

fn Axis.names(self, value: Value) -> Bool { @constants.any(constant => constant == value) }

fn Axis.unnamed_text(self) -> Text {
  claim not @names(:text(result))

  var text = "other", tries = 1
  while @names(:text(text)) {
    tries += 1
    text = "other {tries}"
  }

  text
}

fn Axis.pick(self, below: Number?, above: Number?) -> Int {
  match (below, above) {
    (some(low), some(high)) => low + (high - low) / 2
    (some(low), none) => low + @definition.kind.one
    (none, some(high)) => high - @definition.kind.one
    (none, none) => @definition.kind.typical
  }
}

// The largest constant that's no more than the number.
fn Axis.nearest_below(self, number: Int) -> Number? {
  claim if result is some(found) { @names(:number(found)) and found <= number }
  claim every constant in @constants {
    if constant is some(:number(steps)) and steps <= number {
      result is some(found) and steps <= found
    }
  }

  var nearest: Number? = none
  for constant in @constants {
    if constant is some(:number(steps)) and steps <= number {
      nearest = max(nearest else steps, steps)
    }
  }

  nearest
}

// The smallest constant that's no less than the number.
fn Axis.nearest_above(self, number: Int) -> Number? {
  claim if result is some(found) { @names(:number(found)) and found >= number }
  claim every constant in @constants {
    if constant is some(:number(steps)) and steps >= number {
      result is some(found) and steps >= found
    }
  }

  var nearest: Number? = none
  for constant in @constants {
    if constant is some(:number(steps)) and steps >= number {
      nearest = min(nearest else steps, steps)
    }
  }

  nearest
}

// The missing value comes first if it's allowed, and then the others in order. A column that
// neither filter tests has just one sample.
pub fn Axis.samples(self) -> List<Value?> {
  claim every value: Value? { result.has(@stand_in(value)) }

  // A sample stands for itself, so the one that a student picks is the one that's marked.
  claim every sample in result { @stand_in(sample) == sample }
  claim every sample in result { may_hold(@definition, sample) }

  // Whatever the column can hold has a sample that no test can tell from it.
  claim every value: Value? {
    if may_hold(@definition, value) {
      any sample in result {
        is_as_plain(sample, value)
          and every constant in @constants { look_alike(value, sample, constant) }
      }
    }
  }

  var samples: List<Value?> = if @definition.is_required { [] } else { [@stand_in(none)] }
  probes = @probes()
  for at, probe in probes {
    invariant every done in probes[..at] { samples.has(@stand_in(done)) }

    sample = @stand_in(probe)
    if not samples.has(sample) { samples.push(sample) }
  }

  prove every number: Int { samples.has(@stand_in(:number(number))) } by {
    if @definition.kind != :text { has_a_probe(self, probes, number) }
  }

  samples
}

// A value from each stretch of the line, or each text. Zero is for a line that has no constants.
fn Axis.probes(self) -> List<Value> {
  claim covers(result, self)

  if @definition.kind == :text {
    texts = @constants.filter_map(it => if it is some(:text(text)) { some(text) } else { none })
    return (texts.sorted() + [@unnamed_text()]).map(text => Value.text(text))
  }

  var numbers: List<Int> = [0]
  for at, constant in @constants {
    invariant numbers.has(0) and every done in @constants[..at] {
      if done is some(:number(it)) {
        numbers.has(it - 1) and numbers.has(it) and numbers.has(it + 1)
      }
    }

    if constant is some(:number(steps)) { numbers.extend([steps - 1, steps, steps + 1]) }
  }

  numbers.sort()
  probes = numbers.map(number => Value.number(number))
  prove every number in numbers { probes.has(:number(number)) }
  probes
}

// Why a sample is tried.
pub type Zone = missing | present | below | on | between | above | named | unnamed

pub fn Axis.zone(self, value: Value?) -> Zone {
  claim (result == :missing) == (value is none)
  claim (result is :on | :named)
    == any constant in @constants { constant is not none and constant == value }

  present = value else return :missing
  :number(number) = present else return if @names(present) { :named } else { :unnamed }
  match (@nearest_below(number), @nearest_above(number)) {
    (some(low), some(high)) => if low == high { :on } else { :between }
    (some(_), none) => :above
    (none, some(_)) => :below
    (none, none) => :present
  }
}
