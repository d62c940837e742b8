// The constants in filters and ranges: their kinds and limits, and writing and reading them.
import ./rows { Value }
import ./tables { Definition }

// What's written in a filter is short enough to fit its field. A row's values have no limit.
const largest_number = 999_999_999
const longest_text = 20

pub type Number = Int where -largest_number <= it <= largest_number
pub type ShortText = Text where it.char_count() <= longest_text and first_hidden(it) is none
pub type Constant = Value where can_be_written(it)

fn can_be_written(value: Value) -> Bool {
  match value {
    :number(steps) => Number.of(steps) is not none
    :text(text) => ShortText.of(text) is not none
  }
}

const zero_width_space = '\u{200b}'

// A text with one of these would be drawn as another text.
fn is_hidden(character: Char) -> Bool {
  is_control = character is '\u{0}'..='\u{1f}' | '\u{7f}'..='\u{9f}'
  is_control or (character.is_space() and character != ' ') or character == zero_width_space
}

fn first_hidden(text: Str) -> Char? {
  for character in text.chars {
    if is_hidden(character) { return character }
  }

  none
}

// `one` is the number 1 in a column's steps, and `typical` is a number to start from. Text uses
// neither.
pub table Kind | places: Size | one: Int | typical: Number | label: Str {
  whole        | 0            | 1        | 5               | "whole number"
  one_decimal  | 1            | 10       | 40              | "one decimal"
  two_decimals | 2            | 100      | 2000            | "two decimals"
  text         | 0            | 1        | 0               | "text"
}

// Writes a value as SQL would.
pub fn Kind.write(self, value: Value?) -> Text {
  match value {
    none => "NULL"
    some(:number(steps)) => @write_number(steps)
    some(:text(text)) => "'{text.replace("'", "''")}'"
  }
}

// It leaves no zeros at the end of the decimals.
pub fn Kind.write_number(self, steps: Int) -> Text {
  sign = if steps < 0 { "-" } else { "" }
  var decimals = (steps % @one).abs().zero_pad(@places)
  while decimals.ends_with("0") { decimals.truncate(decimals.size - 1) }

  whole = "{sign}{(steps / @one).abs()}"
  if decimals.is_empty() { whole } else { "{whole}.{decimals}" }
}

pub data BadConstant { advice: Text }

// Reads what a column is compared with: a number, a text in its quotes, or NULL, which is none.
pub fn parse(written: Str, column: Definition) -> Constant? fails BadConstant {
  if written.equals_no_case_ascii("null") { return none }
  if column.kind != :text {
    return :number(column.kind.parse_number(written) else fail unsuited_to(column))
  }

  text = unquoted(written) else fail unsuited_to(column)
  if first_hidden(text) is some(hidden) {
    code = Int(hidden).hex(4).upper_ascii()
    fail BadConstant {
      advice: "That text has a hidden character, U+{code}. Type the text again without it.",
    }
  }

  :text(ShortText.of(text) else fail unsuited_to(column))
}

fn unsuited_to(column: Definition) -> BadConstant {
  allowed = if column.kind == :text {
    "a text of up to {longest_text} characters in single quotes"
  } else {
    column.kind.numbers_in_words()
  }

  BadConstant { advice: "Compare {column.name} with NULL, or {allowed}." }
}

// It's none unless this is one text in its quotes.
fn unquoted(written: Str) -> Text? {
  inside = try (try written.strip_prefix("'")).strip_suffix("'")
  if inside.replace("''", "").has('\'') { return none }
  inside.replace("''", "'")
}

// Reads a number such as "-19.5". It's none if the column can't hold that number exactly.
pub fn Kind.parse_number(self, text: Str) -> Number? {
  (whole, after_point) = (text.strip_prefix("-") else text).cut('.')
  var decimals: Text = after_point else ""
  if whole.is_empty() and decimals.is_empty() { return none }

  while decimals.ends_with("0") { decimals.truncate(decimals.size - 1) }
  if decimals.size > @places { return none }

  steps = try "0{whole}{decimals.pad_end(@places, fill: '0')}".parse_digits(10)
  Number.of(if text.starts_with("-") { -steps } else { steps })
}

// The numbers that `parse_number` takes.
pub fn Kind.numbers_in_words(self) -> Text {
  largest = @write_number(largest_number)
  "a number from -{largest} to {largest} in steps of {@write_number(1)}"
}
