import ./nonfinite

fn valid(text: Str) -> Valid {
  :valid(number) = read(text) else panic("{text} is invalid")
  number
}

test "a decimal ends where its digits do" {
  for (text, end) in [
    ("12 m", 2),
    ("-.5,", 3),
    ("+1.5D+03x", 8),
    ("1.e5", 4),
    ("5. Next", 1),
    ("3days", 1),
    ("1.2.3", 3),
    ("0.1234+105.", 10),
    ("1.5-100.5", 3),
    ("20.5-100", 4),
    ("7e-", 1),
    ("1e12345", 1),
  ] {
    expect decimal_end(text, 0) == end
  }

  expect decimal_end(each("", "-", ".", "-.", ".e5", "e5"), 0) is none
}

test "Fortran's forms have their values" {
  expect valid("1.5D+03").value == 1500.0
  expect valid("-.25d0").value == -0.25
  expect valid("0.1E-2").value == 0.001
  expect valid("-0.25+105").value == -0.25e105
  expect valid("2.5-100").resolution() == 1e-101
}

test "an E field has its value, whatever it leaves out to fit" (fraction: u16, extra: u8) {
  exponent = "{each("+", "-")}{100 + Int(extra) % 200}"
  sign = each("", "-", "+")
  text = "{sign}{each("0", "")}.{fraction}{each("E", "D", "")}{exponent}"
  expect decimal_end(text, 0) == text.size
  expect valid(text).value == "{sign}0.{fraction}e{exponent}".to_float()
}

test "what isn't a finite number is invalid" {
  text = each("NaN", "-nan", "NaNQ", "Inf", "+Infinity", "*****", "1e999", "-1D+400", "0.1+999")
  expect read(text) is :invalid(_)
  word_end = nonfinite.word_end(text, 0, follows_number: false)
  expect (decimal_end(text, 0) else word_end else stars_end(text, 0)) == text.size
}

expect nonfinite.word_end("info", 0, follows_number: false) is none
expect stars_end("**2", 0) is none

expect valid("2.50").resolution() == 0.01
expect valid("-120").resolution() == 1.0
expect valid("1.5D+03").resolution() == 100.0

test "numbers are ordered by their digits, even where floats tie" {
  rising = [
    "-10000000000000000001", "-10000000000000000000", "-9999999999999999999", "-2", "-1e-999", "0",
    "1e-999", "2e-999", ".1", "0.10000000000000000001", "9007199254740992", "9007199254740993",
  ]
  for i, left in rising {
    for j, right in rising { expect valid(left).is_below(valid(right)) == (i < j) }
  }
}

test "two spellings of one number tie" {
  (left, right) = each(("1.0", "1.00"), ("-0", "0.0"), ("007", "+7"), ("1.5D+03", "1500"))
  expect not valid(left).is_below(valid(right))
  expect not valid(right).is_below(valid(left))
}
