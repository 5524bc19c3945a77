fn parse(text: Str) -> Length? {
  (value, end) = try scan(text, 0)
  if end == text.size { value } else { none }
}

test "plain decimals are read exactly" {
  expect parse("78.5") == 78.5 and parse("-0.000001") == -0.000001
  expect parse(".5") == 0.5 and parse("5.") == 5 and parse("0000000000012") == 12
  expect parse("999999999.999999") == 999_999_999.999999
}

test "digits past the sixth place are rounded off" {
  expect parse("78.50000000000001") == 78.5 and parse("78.49999999999999") == 78.5
  expect parse("0.0000005") == 0.000001 and parse("-0.00000049") == 0
}

test "anything else is refused" {
  expect parse(each("", "-", ".", "-.", "1e3", "1.2.3", "NaN", "--1")) is none
}

test "a number with ten whole digits is refused" {
  expect parse(each("1000000000", "-999999999.9999995", "99999999999999999999999")) is none
}

test "a scan stops at the end of the number" { expect scan("1,22.5,3", 2) == (22.5, 6) }

test "what's written reads back the same" (value: Bounded) {
  expect parse(format(value)) == value and parse(value.text()) == value
}

test "a depth has as many places as the step" {
  expect format_like(100, 0.05) == "100.00" and format_like(-0.5, 0.1) == "-0.5"
  expect format_like(100, 10) == "100"
}
