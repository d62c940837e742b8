// Reads a condition from SQL. IN and BETWEEN become the groups that SQL defines them as.
import scan { Scanner }
import ./conditions { Condition, Operator }
import ./rows { Column, Constant }
import ./truth { Joiner }

// The offset is in bytes from the start of the text.
pub data Mistake { message: Text, offset: Size }

const word_letters = ascii_set_where(c => c is 'a'..='z' | '0'..='9' | '_')
const number_letters = ascii_set("0123456789.")

// An operator comes before any shorter one that it starts with.
const longest_first: List<Operator> = [:unequal, :at_most, :at_least, :equal, :less, :greater]

pub fn parse(text: Str) -> Condition fails Mistake {
  lowered = text.lower_ascii()
  var input = scan.new(lowered, scan.Comments { line: "--" })

  parse_clause(edit input) catch error {
    match error {
      scan.ParseError(it) => fail Mistake { message: it.message, offset: it.offset }
      TooDeep(_) => fail Mistake { message: "That's nested too deeply.", offset: input.offset() }
    }
  }
}

fn parse_clause(edit input: Scanner) -> Condition {
  _ = eat(edit input, "where")
  condition = parse_group(edit input, :any_of)
  _ = input.eat_token(";")
  if input.skip_to_token() is not none { fail input.error("Expected AND, OR or the end.") }

  condition
}

// AND binds more tightly than OR, so the parts of an OR are read as groups of ANDs.
fn parse_group(edit input: Scanner, joiner: Joiner) -> Condition {
  max_depth 150

  var parts = List<Condition>()
  loop {
    parts.push(
      if joiner == :any_of { parse_group(edit input, :all_of) } else { parse_part(edit input) }
    )
    if not eat(edit input, joiner.label.lower_ascii()) { return Condition.joining(joiner, parts) }
  }
}

fn parse_part(edit input: Scanner) -> Condition {
  max_depth 150

  if eat(edit input, "not") { return :negation(parse_part(edit input)) }

  inner = parse_simple(edit input)
  if not eat(edit input, "is") { return inner }
  if eat(edit input, "not") and eat(edit input, "true") { return :not_true(inner) }

  fail input.error("After a condition, the lab only knows IS NOT TRUE.")
}

fn parse_simple(edit input: Scanner) -> Condition {
  if input.eat_token("(") {
    inner = parse_group(edit input, :any_of)
    if not input.eat_token(")") { fail input.error("Expected a closing parenthesis.") }
    return inner
  }

  if eat(edit input, "true") { return :fixed(true) }
  if eat(edit input, "false") { return :fixed(false) }
  for column in Column.all {
    if eat(edit input, column.name) { return parse_test(edit input, column) }
  }

  fail input.error("Expected a column: price, rating or stock.")
}

// Reads what follows a column's name.
fn parse_test(edit input: Scanner, column: Column) -> Condition {
  if eat(edit input, "is") {
    is_null = not eat(edit input, "not")
    if not eat(edit input, "null") { fail input.error("Expected IS NULL or IS NOT NULL.") }
    return :null_test(column, is_null)
  }

  if parse_operator(edit input) is some(operator) {
    return :compare(column, operator, parse_constant(edit input, column))
  }

  if eat(edit input, "not") { return :negation(parse_shorthand(edit input, column)) }
  parse_shorthand(edit input, column)
}

fn parse_shorthand(edit input: Scanner, column: Column) -> Condition {
  if eat(edit input, "between") { return parse_range(edit input, column) }
  if eat(edit input, "in") { return parse_list(edit input, column) }

  fail input.error("Expected a comparison such as >, or else IS, IN or BETWEEN.")
}

fn parse_range(edit input: Scanner, column: Column) -> Condition {
  low = parse_constant(edit input, column)
  if not eat(edit input, "and") { fail input.error("Expected the AND of BETWEEN.") }
  high = parse_constant(edit input, column)

  :group(:all_of, [:compare(column, :at_least, low), :compare(column, :at_most, high)])
}

fn parse_list(edit input: Scanner, column: Column) -> Condition {
  if not input.eat_token("(") { fail input.error("Expected a list, such as (1, 2).") }

  var parts = List<Condition>()
  loop {
    parts.push(:compare(column, :equal, parse_constant(edit input, column)))
    if input.eat_token(")") { return Condition.joining(:any_of, parts) }
    if not input.eat_token(",") {
      fail input.error("Expected a comma or a closing parenthesis.")
    }
  }
}

fn parse_operator(edit input: Scanner) -> Operator? {
  if input.eat_token("!=") { return :unequal }
  for operator in longest_first {
    if input.eat_token(operator.symbol) { return operator }
  }

  none
}

// NULL is read as none.
fn parse_constant(edit input: Scanner, column: Column) -> Constant? {
  if eat(edit input, "null") { return none }

  // A dash after the digits isn't part of the number, and may begin a comment.
  start = input.offset()
  _ = input.eat("-")
  input.skip_while(number_letters)
  constant = column.parse(input.text_since(start))
  if constant is none { fail input.error_at(start, column.advice()) }
  constant
}

// If the keyword isn't next, this still skips the spaces, so that a mistake points at a word.
fn eat(edit input: Scanner, keyword: Str) -> Bool {
  _ = input.skip_to_token()
  input.eat_keyword(keyword, word_letters)
}
