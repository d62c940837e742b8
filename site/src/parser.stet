// Reads a condition from SQL. IN and BETWEEN become the groups that SQL defines them as.
import scan { Scanner }
import ./conditions { Condition, Operator }
import ./constants { Constant }
import ./rows { Column }
import ./tables { Table, name_letters }
import ./truth { Joiner }

// The offset is in bytes from the start of the text.
pub data Mistake { message: Text, offset: Size }

const number_letters = ascii_set("0123456789.")

// An operator comes before any shorter one that it starts with.
const longest_first: List<Operator> = [:unequal, :at_most, :at_least, :equal, :less, :greater]

// The input is in lower case, with plain spaces, so a text is read from the same offsets in what
// was `typed`.
type Parser { input: Scanner, typed: Str, table: read Table }

pub fn parse(text: Str, table: Table) -> Condition fails Mistake {
  plain = with_plain_spaces(text).lower_ascii()
  var parser = Parser { input: scan.new(plain, scan.Comments { line: "--" }), typed: text, table }

  parser.parse_clause() catch error {
    match error {
      scan.ParseError(it) => fail Mistake { message: it.message, offset: it.offset }
      TooDeep(_) => fail Mistake {
        message: "That's nested too deeply.",
        offset: parser.input.offset(),
      }
    }
  }
}

// A no-break space takes two bytes, so it becomes two spaces, and every offset stays as it was.
pub fn with_plain_spaces(text: Str) -> Text { text.replace("\u{a0}", "  ") }

fn Parser.parse_clause(edit self) -> Condition {
  _ = @eat("where")
  condition = @parse_group(:any_of)
  _ = @input.eat_token(";")
  if @input.skip_to_token() is not none { fail @input.error("Expected AND, OR or the end.") }

  condition
}

// AND binds more tightly than OR, so the parts of an OR are read as groups of ANDs.
fn Parser.parse_group(edit self, joiner: Joiner) -> Condition {
  max_depth 150

  var parts = List<Condition>()
  loop {
    parts.push(if joiner == :any_of { @parse_group(:all_of) } else { @parse_part() })
    if not @eat(joiner.label.lower_ascii()) { return Condition.joining(joiner, parts) }
  }
}

fn Parser.parse_part(edit self) -> Condition {
  max_depth 150

  if @eat("not") { return :negation(@parse_part()) }

  inner = @parse_simple()
  if not @eat("is") { return inner }
  if @eat("not") and @eat("true") { return :not_true(inner) }

  fail @input.error("After a condition, the lab only knows IS NOT TRUE.")
}

fn Parser.parse_simple(edit self) -> Condition {
  if @input.eat_token("(") {
    inner = @parse_group(:any_of)
    if not @input.eat_token(")") { fail @input.error("Expected a closing parenthesis.") }
    return inner
  }

  if @eat("true") { return :fixed(true) }
  if @eat("false") { return :fixed(false) }
  for column in @table.columns() {
    if @eat(@table.get(column).name) { return @parse_test(column) }
  }

  fail @input.error("Expected a column: {@table.names_in_words()}.")
}

// Reads what follows a column's name.
fn Parser.parse_test(edit self, column: Column) -> Condition {
  if @eat("is") {
    is_null = not @eat("not")
    if not @eat("null") { fail @input.error("Expected IS NULL or IS NOT NULL.") }
    return :null_test(column, is_null)
  }

  start = @input.offset()
  if @parse_operator() is some(operator) {
    @check_suits(operator, column, start)
    return Condition.comparing(column, operator, @parse_constant(column))
  }

  if @eat("not") { return :negation(@parse_shorthand(column)) }
  @parse_shorthand(column)
}

fn Parser.parse_shorthand(edit self, column: Column) -> Condition {
  _ = @input.skip_to_token()
  start = @input.offset()
  if @eat("between") {
    @check_suits(:at_least, column, start)
    return @parse_range(column)
  }

  if @eat("in") { return @parse_list(column) }

  fail @input.error("Expected a comparison such as >, or else IS, IN or BETWEEN.")
}

fn Parser.parse_range(edit self, column: Column) -> Condition {
  low = @parse_constant(column)
  if not @eat("and") { fail @input.error("Expected the AND of BETWEEN.") }
  high = @parse_constant(column)

  :group(:all_of, [
    Condition.comparing(column, :at_least, low),
    Condition.comparing(column, :at_most, high),
  ])
}

fn Parser.parse_list(edit self, column: Column) -> Condition {
  if not @input.eat_token("(") { fail @input.error("Expected a list, such as (1, 2).") }

  var parts = List<Condition>()
  loop {
    parts.push(Condition.comparing(column, :equal, @parse_constant(column)))
    if @input.eat_token(")") { return Condition.joining(:any_of, parts) }
    if not @input.eat_token(",") {
      fail @input.error("Expected a comma or a closing parenthesis.")
    }
  }
}

fn Parser.check_suits(self, operator: Operator, column: Column, start: Size) {
  definition = @table.get(column)
  if operator.suits(definition.kind) { return }

  advice = "{definition.name} holds text, so it takes only =, <>, IN and IS NULL."
  fail @input.error_at(start, advice)
}

fn Parser.parse_operator(edit self) -> Operator? {
  if @input.eat_token("!=") { return :unequal }
  for operator in longest_first {
    if @input.eat_token(operator.symbol) { return operator }
  }

  none
}

// NULL is read as none.
fn Parser.parse_constant(edit self, column: Column) -> Constant? {
  _ = @input.skip_to_token()
  start = @input.offset()
  @skip_constant()
  constants.parse(@typed[start..@input.offset()], @table.get(column)) catch bad {
    fail @input.error_at(start, bad.advice)
  }
}

// Skips a word, a number or a text in its quotes.
fn Parser.skip_constant(edit self) {
  if @input.peek_byte() is some('a'..='z') { return @input.skip_while(name_letters) }
  if @input.peek_byte() != '\'' {
    // A dash after the digits isn't part of the number, and may begin a comment.
    _ = @input.eat("-")
    return @input.skip_while(number_letters)
  }

  // A doubled quote looks like the end of one text and the start of the next.
  while @input.eat("'") {
    _ = @input.eat_until('\'')
    _ = @input.eat("'")
  }
}

// If the keyword isn't next, this still skips the spaces, so that a mistake points at a word.
fn Parser.eat(edit self, keyword: Str) -> Bool {
  _ = @input.skip_to_token()
  @input.eat_keyword(keyword, name_letters)
}
