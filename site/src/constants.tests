import unicode

test "a value is written in its column's decimals" {
  expect [1999, 1950, 2000, 5, -5, 0].map(n => Kind.two_decimals.write_number(n))
    == ["19.99", "19.5", "20", "0.05", "-0.05", "0"]
  expect Kind.one_decimal.write_number(-45) == "-4.5"
  expect Kind.whole.write_number(100) == "100"
  expect Kind.whole.write(none) == "NULL"
}

test "what's written reads back" (kind: Kind, constant: Number) {
  expect kind.parse_number(kind.write_number(constant)) == constant
}

test "a number may have spare zeros, or nothing before its point" {
  expect Kind.whole.parse_number("05.00") == 5
  expect Kind.two_decimals.parse_number(".5") == 50
}

test "a number that doesn't fit its column is refused, and never rounded" {
  expect Kind.whole.parse_number("2.5") is none
  expect Kind.two_decimals.parse_number(each("1.005", "10000000", "99999999999999999999999"))
    is none
  expect Kind.two_decimals.parse_number(each("", "-", ".", "1.2.3", "--1", "1e3", "ten", "1.é"))
    is none
}

test "one more decimal than the column has is refused, unless it's a zero" (
  kind: Kind,
  constant: Number,
) {
  (whole, decimals) = kind.write_number(constant).cut('.')
  padded = "{whole}.{(decimals else "").pad_end(kind.places, fill: '0')}"
  expect kind.parse_number("{padded}0") == constant
  for digit in 1..=9 { expect kind.parse_number("{padded}{digit}") is none }
}

test "a constant has up to nine digits, counting its column's decimals" {
  (kind, largest, too_large) = each(
    (Kind.two_decimals, "9999999.99", "10000000"),
    (Kind.one_decimal, "99999999.9", "100000000"),
    (Kind.whole, "999999999", "1000000000"),
  )

  expect kind.parse_number(largest) == 999_999_999
    and kind.parse_number("-{largest}") == -999_999_999
  expect kind.parse_number(too_large) is none and kind.parse_number("-{too_large}") is none
}

test "a text is written in quotes, and reads back if it may be a constant" (text: Text) {
  expect Kind.text.parse(Kind.text.write(:text(text))) == Constant.of(:text(text))
}

test "a text's limit counts characters, and a doubled quote as one" {
  character = each("a", "é", "🙂", "''")
  expect Kind.text.parse("'{character.repeat(20)}'") is not none
  expect Kind.text.parse("'{character.repeat(21)}'") is none
}

test "a text needs both of its quotes, and any inside doubled" {
  expect Kind.text.write(:text("O'Neil")) == "'O''Neil'"
  expect Kind.text.parse(each("", "a", "3", "'", "'a", "a'", "'''", "'a'b'", "'a' 'b'")) is none
  expect Kind.whole.parse("'3'") is none
}

// It goes by Unicode's tables, which the code doesn't use.
test "a text is refused for just the controls, the other white space and the zero-width space" {
  set_time_limit(120s)
  for code in 0..=0x10ffff {
    character = Char.of(u32(code)) else continue
    is_blank = unicode.category(character) is :control | :space_separator | :line_separator
      | :paragraph_separator
    is_refused = (is_blank and character != ' ') or code == 0x200b

    text = Value.text("a{character}b")
    written = Kind.text.write(text)
    expect (code, Kind.text.parse(written) == text) == (code, not is_refused)
    expect hidden_in(written) == if is_refused { some(character) } else { none }
  }
}
