part of conversion

// Whether the second is the same tree, with the same tests of the same columns, and with constants
// of the same value.
pub spec fn TableChange.restates(self, a: Condition, b: Condition) -> Bool {
  match (a, b) {
    (:fixed(x), :fixed(y)) => x == y
    (:compare(from, x, first), :compare(to, y, second)) => @moves(from, to)
      and x == y
      and match (first, second) {
        (some(m), some(n)) =>
          in_hundredths(m, @before.get(from).kind) == in_hundredths(n, @after.get(to).kind)
        else => first == second
      }
    (:text_test(from, x, first), :text_test(to, y, second)) =>
      @moves(from, to) and x == y and first == second
    (:null_test(from, x), :null_test(to, y)) => @moves(from, to) and x == y
    (:negation(x), :negation(y)) | (:not_true(x), :not_true(y)) => @restates(x, y)
    (:group(x, firsts), :group(y, seconds)) => x == y
      and firsts.size == seconds.size
      and every at in 0..firsts.size { @restates(firsts[at], seconds[at]) }
    else => false
  }
}

// Whether each test's column is still there, and can take that test.
pub spec fn TableChange.can_restate(self, condition: Condition) -> Bool {
  match condition {
    :fixed(_) => true
    :compare(from, operator, constant) => {
      to = @destination(from) else return false
      (before, after) = (@before.get(from).kind, @after.get(to).kind)
      steps = constant else return after != :text or operator is :equal | :unequal
      before != :text and after != :text and can_hold(after, in_hundredths(steps, before))
    }
    :text_test(from, _, _) => @destination(from) is some(to) and @after.get(to).kind == :text
    :null_test(from, _) => @destination(from) is not none
    :negation(inner) | :not_true(inner) => @can_restate(inner)
    :group(_, parts) => every part in parts { @can_restate(part) }
  }
}

spec fn TableChange.moves(self, from: Column, to: Column) -> Bool {
  Int(to) < @after.definitions.size and Int(to) < @sources.size and @sources[Int(to)] == from
}

spec fn in_hundredths(steps: Int, kind: Kind) -> Int {
  if kind == :whole { steps * 100 } else if kind == :one_decimal { steps * 10 } else { steps }
}

spec fn can_hold(kind: Kind, hundredths: Int) -> Bool {
  match kind {
    :whole => hundredths % 100 == 0 and hundredths.abs() < 100_000_000_000
    :one_decimal => hundredths % 10 == 0 and hundredths.abs() < 10_000_000_000
    else => hundredths.abs() < 1_000_000_000
  }
}

// The harm to rule out is that a row of the student's data passes before the change and not after
// it, or the other way round.
pub proof fn gives_the_same_answers(
  change: TableChange,
  a: Condition,
  b: Condition,
  was: Row,
  now: Row,
) {
  require change.restates(a, b) and change.keeps_data(was, now)
  claim comes_out(a, was, true) == comes_out(b, now, true)
  claim comes_out(a, was, false) == comes_out(b, now, false)

  match (a, b) {
    (:negation(x), :negation(y)) | (:not_true(x), :not_true(y)) =>
      gives_the_same_answers(change, x, y, was, now)
    (:group(_, firsts), :group(_, seconds)) => {
      prove every at in 0..firsts.size {
        comes_out(firsts[at], was, true) == comes_out(seconds[at], now, true)
          and comes_out(firsts[at], was, false) == comes_out(seconds[at], now, false)
      } by {
        gives_the_same_answers(change, firsts[at], seconds[at], was, now)
      }
    }
    else => {}
  }
}

// Whether each column that's kept has the same value in both rows.
pub spec fn TableChange.keeps_data(self, was: Row, now: Row) -> Bool {
  every from: Column {
    every to: Column {
      if @moves(from, to) {
        match (was.get(from), now.get(to)) {
          (some(:number(m)), some(:number(n))) =>
            in_hundredths(m, @before.get(from).kind) == in_hundredths(n, @after.get(to).kind)
          else => was.get(from) == now.get(to)
        }
      }
    }
  }
}
