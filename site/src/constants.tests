import unicode

const status = Definition { name: "status", kind: :text }
const age = Definition { name: "age", kind: :whole }

// It's none if the constant is taken.
fn advice_on(written: Str, column: Definition) -> Text? {
  _ = parse(written, column) catch bad { return bad.advice }
  none
}

test "a value is written in its column's decimals" {
  expect [1999, 1950, 2000, 5, -5, 0].map(n => Kind.two_decimals.write_number(n))
    == ["19.99", "19.5", "20", "0.05", "-0.05", "0"]
  expect Kind.one_decimal.write_number(-45) == "-4.5"
  expect Kind.whole.write_number(100) == "100"
  expect Kind.whole.write(none) == "NULL"
}

test "what's written reads back" (kind: Kind, constant: Number) {
  expect kind.parse_number(kind.write_number(constant)) == constant
}

test "a number may have spare zeros, or nothing before its point" {
  expect Kind.whole.parse_number("05.00") == 5
  expect Kind.two_decimals.parse_number(".5") == 50
}

test "a number that doesn't fit its column is refused, and never rounded" {
  expect Kind.whole.parse_number("2.5") is none
  expect Kind.two_decimals.parse_number(each("1.005", "10000000", "99999999999999999999999"))
    is none
  expect Kind.two_decimals.parse_number(each("", "-", ".", "1.2.3", "--1", "1e3", "ten", "1.é"))
    is none
}

test "one more decimal than the column has is refused, unless it's a zero" (
  kind: Kind,
  constant: Number,
) {
  (whole, decimals) = kind.write_number(constant).cut('.')
  padded = "{whole}.{(decimals else "").pad_end(kind.places, fill: '0')}"
  expect kind.parse_number("{padded}0") == constant
  for digit in 1..=9 { expect kind.parse_number("{padded}{digit}") is none }
}

test "a constant has up to nine digits, counting its column's decimals" {
  (kind, largest, too_large) = each(
    (Kind.two_decimals, "9999999.99", "10000000"),
    (Kind.one_decimal, "99999999.9", "100000000"),
    (Kind.whole, "999999999", "1000000000"),
  )

  expect kind.parse_number(largest) == 999_999_999
    and kind.parse_number("-{largest}") == -999_999_999
  expect kind.parse_number(too_large) is none and kind.parse_number("-{too_large}") is none
}

test "a text is written in quotes, and reads back if it may be a constant" (text: Text) {
  written = Kind.text.write(:text(text))
  match Constant.of(:text(text)) {
    some(constant) => expect parse(written, status) == constant
    none => expect parse(written, status) fails BadConstant { .. }
  }
}

test "a text's limit counts characters, and a doubled quote as one" {
  character = each("a", "é", "🙂", "''")
  expect parse("'{character.repeat(20)}'", status) is some(:text(_))
  expect advice_on("'{character.repeat(21)}'", status)
    == "Compare status with NULL, or a text of up to 20 characters in single quotes."
}

test "a text needs both of its quotes, and any inside doubled" {
  expect Kind.text.write(:text("O'Neil")) == "'O''Neil'"
  written = each("", "a", "3", "'", "'a", "a'", "'''", "'a'b'", "'a' 'b'")
  expect parse(written, status) fails BadConstant { .. }
  expect parse("'3'", age) fails BadConstant { .. }
}

test "NULL is read in any case and for any column, unless it's in quotes" {
  expect parse(each("NULL", "null", "NuLl"), each(status, age)) is none
  expect parse("'NULL'", status) == Value.text("NULL")
}

// It goes by Unicode's tables, which the code doesn't use.
test "a text is refused for just the controls, the other white space and the zero-width space" {
  set_time_limit(120s)
  for code in 0..=0x10ffff {
    character = Char.of(u32(code)) else continue
    is_blank = unicode.category(character) is :control | :space_separator | :line_separator
      | :paragraph_separator
    is_refused = (is_blank and character != ' ') or code == 0x200b

    text = Value.text("a{character}b")
    written = Kind.text.write(text)
    expect (code, Constant.of(text) is none) == (code, is_refused)
    if is_refused {
      expect advice_on(written, status)?.contains("U+{code.hex(4).upper_ascii()}.") == true
    } else {
      expect parse(written, status) == text
    }
  }
}
