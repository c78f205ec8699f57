test "each term may be left out" {
  expect Terms.parse("271..310") == Terms { low: 271.0, high: 310.0 }
  expect Terms.parse("0.. patchy") == Terms { low: 0.0, is_patchy: true }
  expect Terms.parse("..-5") == Terms { high: -5.0 }
  expect Terms.parse("fill 1 -2") == Terms { fills: [1.0, -2.0] }
  expect Terms.parse("patchy") == Terms { is_patchy: true }
  expect Terms.parse(" 5..5\tfill 9  patchy ")
    == Terms { low: 5.0, high: 5.0, fills: [9.0], is_patchy: true }
}

test "numbers are written as in the log" {
  expect Terms.parse("-.5..+1.5D+03 fill 0.1234+105 1.e2")
    == Terms { low: -0.5, high: 1500.0, fills: [0.1234e105, 100.0] }
  expect Terms.parse("0...5") == Terms { low: 0.0, high: 0.5 }
}

test "a malformed term is named" {
  (text, term) = each(
    ("..", ".."),
    ("5", "5"),
    ("0 .. 5", "0"),
    ("0.. 5", "5"),
    ("0..5..9", "0..5..9"),
    ("0..5K", "0..5K"),
    ("0..1,000", "0..1,000"),
    ("0..1 2..3", "2..3"),
    ("fill", "fill"),
    ("fill patchy", "fill"),
    ("fill -999.", "-999."),
    ("fill 1 fill 2", "fill"),
    ("fill 1 0..5", "0..5"),
    ("FILL 1", "FILL"),
    ("patchy 0..5", "patchy"),
    ("patchy fill 1", "patchy"),
    ("patchy patchy", "patchy"),
  )
  expect Terms.parse(text) fails BadTerms.malformed(term)
}

test "an invalid number is refused" {
  number = each("NaN", "-inf", "+Infinity", "1e999", "1.#INF", "***")
  expect Terms.parse(
    each("{number}..", "0..{number}", "fill 1 {number}")
  ) fails BadTerms.invalid_number(number)
}

expect Terms.parse("1..0") fails :low_above_high

test "the ends are inside, and a fill value is one wherever it lies" {
  terms = Terms.parse("0..10 fill -999 5 1e36")
  expect [-999.0, -0.1, -0.0, 5.0, 10.0, 10.1, 1e36].map(value => terms.kind_of(value))
    == [:fill, :low, :usual, :fill, :usual, :high, :fill]
}

test "a patchy number still has bounds and fill values" {
  terms = Terms.parse("0..10 fill 0 patchy")
  expect [-1.0, -0.0, 1.0, 11.0].map(value => terms.kind_of(value)) == [:low, :fill, :usual, :high]
}
