// SQL's three truth values, and the two ways to join them.
import json { Json }

pub table Truth | label: Str | letter: Str {
  yes           | "TRUE"     | "T"
  unknown       | "UNKNOWN"  | "?"
  no            | "FALSE"    | "F"
}

pub fn Truth.from_bool(is_true: Bool) -> Truth {
  if is_true { :yes } else { :no }
}

pub fn Truth.negated(self) -> Truth {
  // Negating unknown leaves it unknown, and nothing else becomes unknown.
  claim (result == :unknown) == (self == :unknown)
  claim (result == :yes) == (self == :no)

  match self {
    :yes => :no
    :unknown => :unknown
    :no => :yes
  }
}

pub fn Truth.is_not_true(self) -> Truth { Truth.from_bool(self != :yes) }

// One part whose value is the `decider` settles the whole group, even if the others are unknown.
pub table Joiner | label: Str | decider: Truth {
  all_of         | "AND"      | :no
  any_of         | "OR"       | :yes
}

pub Joiner is Json

pub fn Joiner.opposite(self) -> Joiner {
  if self == :all_of { :any_of } else { :all_of }
}

pub fn Joiner.combine(self, parts: [Truth]) -> Truth {
  if parts.has(@decider) { return @decider }
  if parts.has(:unknown) { return :unknown }
  @decider.negated()
}

expect Joiner.all_of.combine([:yes, :unknown]) == :unknown
expect Joiner.all_of.combine([:unknown, :no]) == :no
expect Joiner.any_of.combine([:unknown, :yes]) == :yes
expect Joiner.any_of.combine([:no, :unknown]) == :unknown
