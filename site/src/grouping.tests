import ./helpers { parse }

// Reads a condition in which A to D stand for four different tests.
fn shape(text: Str) -> Condition {
  parse(
    text
      .replace("A", "price = 1")
      .replace("B", "stock = 2")
      .replace("C", "rating = 3")
      .replace("D", "price = 4")
  )
}

test "only groups with the same joiner are flattened" {
  expect flatten(shape("A or (B or C) or (A and D)")) == shape("A or B or C or (A and D)")
}

test "TRUE and FALSE decide a group, or drop out of it" {
  expect fold_fixed(shape("A or true")) == shape("true")
  expect fold_fixed(shape("A and true and B")) == shape("A and B")
  expect fold_fixed(shape("false or false")) == shape("false")
}

test "a part is absorbed only if another one covers it" {
  expect absorb(shape("A or (B and A)"), 1) == shape("A")
  expect absorb(shape("A and B and A"), 2) == shape("A and B")
  expect absorb(shape("A or (B and A)"), 0) is none
}

test "a shared test is factored out of the parts that have it" {
  expect factor(shape("(A and B) or D or (C and A)"), shape("A")) == shape("(A and (B or C)) or D")
  expect factor(shape("(A or B) and (A or C or D)"), shape("A")) == shape("A or (B and (C or D))")
  expect factor(shape("(A and B) or (C and D)"), shape("A")) is none
}

test "a group is distributed over the other parts" {
  expect distribute(shape("A and (B or C)"), 1) == shape("(A and B) or (A and C)")
  expect distribute(shape("A and (B and C)"), each(0, 1, 2)) is none
}
