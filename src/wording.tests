fn numbers_in(text: Str) -> Text {
  split(text, usual_step_words).numbers.map(number => number.utf8_lossy()).join(" ")
}

fn step_of(text: Str) -> Step? { split(text, usual_step_words).step }
fn wording_of(text: Str) -> List<u8> { split(text, usual_step_words).wording() }

expect numbers_in("T=-1.5e3, dt 12ms (.5)") == "-1.5e3 12 .5"
expect numbers_in("no2 u10 out_0017.nc") == "0017"
expect numbers_in("2027-01-08 v 1.2.3") == "2027 01 08 1.2 3"
expect numbers_in("a=NaN b=-nan(ind) c=+Inf d=1.0***** e=1e999") == "NaN -nan +Inf 1.0 ***** 1e999"
expect numbers_in("info inf_norm L-inf check_nan nano m**2") == "2"
expect numbers_in("*** NOTE 5 ***") == "5"
expect numbers_in("1-5 0.5-1.5 7-8. 12.5E-0.32 1e-5.") == "1 5 0.5 -1.5 7 8 12.5 -0.32 1e-5"
expect numbers_in("0.1234-105-0.5-105.5") == "0.1234-105 -0.5 -105.5"
expect numbers_in("1-Inf+NaN-nan-Infinity-.5") == "1 -Inf +NaN -nan -Infinity -.5"
expect numbers_in("nan-inf-check nan-inf_norm 1.0-info no2-inf") == "1.0"

test "numbers and their padding aren't part of the wording" {
  other = each("T=100.5 K", "T=  -9.5 K", "T= NaN K", "T=***** K", "T=\t1e3  K")
  expect wording_of(other) == wording_of("T= 10.5 K")
}

test "all but numbers and their padding is part of the wording" {
  other = each("no3 at 1", "NO2 at 1", "no2 at", "no2 at 1 2", "no2at 1", "no2 at 1 .", "no2 at #")
  expect wording_of(other) != wording_of("no2 at 1")
}

test "what the input can't settle is read as README.md says" {
  expect step_of("step 12,345") == "12345"
  expect step_of("step 12:281.5") == "12:281"
  for text in ["step 12.0", "step-3", "step_3"] { expect step_of(text) is none }
  for word in ["step-", "step_"] { expect split("{word}3", [word]).step == "3" }
  for date in ["08-Jan-2027", "08/01/2027"] { expect step_of("step {date}") == "8" }
  expect step_of("step 2027-01-08.5") == "2027-01"
  expect step_of("timestep=60 nstep=5") == "60"
  expect split("timestep=60 nstep=5", ["nstep"]).step == "5"
  expect numbers_in("1.0001234.567 1.-2. qmin-Infinity") == "1.0001234 567 1 2"
  expect numbers_in("T=nandeg [INF]") == "INF"
  expect step_of("ms/model step: 12") == "12"
  expect numbers_in("T=**************** Infinity91234.56 T=Infinity-InfinityK")
    == "**************** 56"
  expect numbers_in("NX: *** NY *** 12345e999 7e512a 7e51abc") == "7e512 7e51"
  expect numbers_in("ocean: *** Warning *** ocean *** WARNING ***") == "*** *** *** ***"
}

const alphabet = ["step", " ", "1", "0", ".", "-", "e", "*", "***", "nan", "_", ":", "x", "é"]

fn text_of(choices: [u8]) -> Text {
  choices.map(choice => alphabet[Int(choice) % alphabet.size]).join("")
}

test "the pieces and the numbers make up the text" (choices: List<u8>) {
  text = text_of(choices)
  parts = split(text, usual_step_words)
  var rebuilt = copy parts.pieces[0]
  for at, number in parts.numbers {
    rebuilt.extend(number)
    rebuilt.extend(parts.pieces[at + 1])
  }

  expect rebuilt == text.bytes
}

// What a Fortran program may print before a field, and the step that it names.
const labels: List<(Text, Step?)> = [
  ("", none),
  ("qmin", none),
  ("no2", none),
  ("u,v=", none),
  ("max.", none),
  ("L-inf", none),
  ("step 12", "12"),
  ("step12", "12"),
  ("step -3", "-3"),
  ("step ****", "****"),
  ("step 2027-01-08", "2027-01-08"),
  ("step 7 lon 12.5E", "7"),
  ("day 3d", none),
]

const decimals = [
  "0.32", ".500", "105.5", "1234.5", "0.12000E-01", ".5D+03", "0.1234-105", "2.5+100", "1.0e999",
  ".1234+105", "1.#IND", "1.#INF00", "1.#QNAN0e+000", "1.#INFE-05",
]

const invalid_words = ["Infinity", "Inf", "NaN", "nan", "NaNQ", "NaNS"]

fn invalid_word(choice: u8) -> Text { invalid_words[Int(choice) % invalid_words.size] }

table Sign | text: Str {
  unsigned | ""
  minus    | "-"
  plus     | "+"
}

type Value = decimal(Sign, u8) | invalid(Sign, u8) | whole(u8) | stars

fn Value.text(self) -> Text {
  match self {
    :decimal(sign, choice) => "{sign.text}{decimals[Int(choice) % decimals.size]}"
    :invalid(sign, choice) => "{sign.text}{invalid_word(choice)}"
    :whole(number) => "{number}"
    :stars => "*****"
  }
}

// Leaves out each space that README.md says isn't needed.
fn packed(label: Str, values: [Value]) -> Text {
  var line = "at {label}"
  for at, value in values {
    touches =
      value is :decimal(:minus | :plus, _) or (at > 0 and value is :invalid(:minus | :plus, _))
    line.add("{if touches { "" } else { " " }}{value.text()}")
  }

  line
}

test "packed values are read as they were printed, in the same step and wording as any others" (
  values: List<Value>,
) {
  for (label, step) in labels {
    line = packed(label, values)
    in_label = split(label, usual_step_words).numbers.map(number => number.utf8_lossy())
    expect numbers_in(line) == (in_label + values.map(value => value.text())).join(" ")
    expect step_of(line) == step
    expect wording_of(line) == wording_of("at {label}{" 1.0".repeat(values.size)}")
  }
}

test "whatever a signed decimal touches, the line reads as if it had a space there" (
  before: List<u8>,
  after: List<u8>,
) {
  for decimal in decimals {
    for sign in ["-", "+"] {
      tight = "x {text_of(before)}{sign}{decimal}{text_of(after)}"
      spaced = "x {text_of(before)} {sign}{decimal}{text_of(after)}"
      expect numbers_in(tight) == numbers_in(spaced)
      expect step_of(tight) == step_of(spaced)
      expect wording_of(tight) == wording_of(spaced)
    }
  }
}

const listed_units = ["K", "C", "Pa", "hPa", "m", "mm", "km", "s", "ms", "g", "kg", "W", "J"]

// The invalid number is read whole, and leaves the wording that a valid one would.
fn expect_in_place_of_valid(before: Str, invalid: Str, after: Str) {
  line = "{before}{invalid}{after}"
  expect split(line, usual_step_words).numbers[0] == invalid.bytes
  expect numbers.read(invalid) is :invalid(_)
  expect wording_of(line) == wording_of("{before}2.5{after}")
}

test "after an equals sign, each invalid number may touch each unit" {
  for invalid in invalid_words[..] + ["1.#IND", "1.#QNAN0"] {
    for sign in Sign.all {
      for unit in listed_units {
        for (before, after) in [("T=", ""), ("T = \t", "/s"), ("=", "2 x=1"), ("T=", "_a-1.5")] {
          expect_in_place_of_valid(before, "{sign.text}{invalid}", "{unit}{after}")
        }
      }
    }
  }
}

test "a NaN that touches an unlisted unit, or a unit with no equals sign before it, is a word" {
  for invalid in invalid_words {
    for unit in listed_units {
      expect numbers_in("T {invalid}{unit} T:{invalid}{unit} T={invalid}{unit}x") == ""
    }

    for unit in ["k", "PA", "M", "o", "deg"] { expect numbers_in("T={invalid}{unit}") == "" }
  }

  expect numbers_in("NaNs nans NANS NaNS_found") == ""
}

test "what follows one of Microsoft's spellings is read as it is after a decimal" {
  invalid = each("1.#IND", "-1.#INF", "+1.#QNAN", "1.#INF00e+000")
  expect_in_place_of_valid("q ", invalid, each("MB/s", ".", "-5", "-Inf", "-inf_norm", "-nan-x"))
}

test "stars that begin a line are a number just if the rest is a row of numbers" (
  values: List<Value>,
) {
  row = "****{packed("", values).trim_prefix("at ")}"
  printed = values.map(value => value.text())
  others = printed.filter(text => text != "*****").join(" ")
  expect numbers_in(row) == if others.is_empty() { "" } else { "**** {printed.join(" ")}" }
  for extra in [" x", " **", ",", " -", " ="] { expect numbers_in("{row}{extra}") == others }
}

test "a point after any number reads as a space would, wherever a field may end" (
  values: List<(Value, Bool)>,
) {
  next = each(" ", "\t", ", ", ") ", "] ", "-0.5 ", "+1.#IND ")
  for start in ["T=", "*** ", "step ", "step (", "step [ "] {
    var pointed = Text(start), spaced = Text(start)
    for at, (value, has_point) in values {
      rest = if at + 1 < values.size { next } else { "" }
      pointed.add("{value.text()}{if has_point { "." } else { "" }}{rest}")
      spaced.add("{value.text()} {rest}")
    }

    expect numbers_in(pointed) == numbers_in(spaced)
    expect step_of(pointed) == step_of(spaced)

    // A banner's stars are no number, so a point after them is wording.
    is_banner = spaced.starts_with("*") and not banners.is_starred_row(spaced)
    if not numbers_in(spaced).is_empty() and not is_banner {
      expect wording_of(pointed) == wording_of(spaced)
    }
  }
}

test "a point that doesn't end a field is wording" {
  (before, after) = each(
    ("1 ", " K"),
    ("1", "K"),
    ("1", "-2"),
    ("1", "-Inf"),
    ("1", "NaN"),
    ("1", ";"),
    ("1", ". K"),
    ("1.5", "2"),
    ("x", " 1"),
    ("", " 1"),
    ("1 K", ""),
  )
  expect wording_of("{before}.{after}") != wording_of("{before} {after}")
}

test "a word of NaNs and infinities is that many numbers, wherever one would be a number" (
  first: (Sign, u8),
  rest: List<(Sign, u8)>,
) {
  printed = ([first] + rest).map(((sign, choice)) => "{sign.text}{invalid_word(choice)}")
  for (before, after) in [
    ("", ""),
    ("T=", " K"),
    ("T= 280.10", "-0.5"),
    ("q 1.#INF", ". x"),
    ("*****", ""),
    ("(", ")"),
    ("#", "#"),
  ] {
    tight = "{before}{printed.join("")}{after}"
    spaced = "{before} {printed.join(" ")}{after}"
    expect numbers_in(tight) == numbers_in(spaced)
    expect wording_of(tight) == wording_of(spaced)
  }
}

test "a word of NaNs may touch a unit after an equals sign, but another letter makes it wording" (
  first: u8,
  rest: List<u8>,
) {
  printed = ([first] + rest).map(choice => invalid_word(choice))
  word = printed.join("")
  for unit in listed_units {
    expect numbers_in("#={word}{unit}") == printed.join(" ")
    expect wording_of("T={word}{unit}") == wording_of("T={" 1".repeat(printed.size)}{unit}")
  }

  for other in ["{word}K", "{word}ing", "{word}in", "x{word}", "{word}2", "{word}_x", "{word}-x"] {
    expect numbers_in("T {other}") == ""
  }
}

type Slip = nothing | no_colon | no_space | no_first_gap | no_last_gap | first_star | last_star

test "stars after a colon are a banner just if they and their text have that form" (
  slip: Slip,
  middle: List<u8>,
) {
  between = text_of(middle).replace("***", "x****")  // Three stars here could close the banner.
  for (first, last) in [("OK", "x"), ("Ok", "x"), ("O K", "X"), ("OK", ":"), ("OK", "= ")] {
    for gap in [" ", " \t"] {
      line = [
        if slip is :no_colon { "run" } else { "run:" },
        if slip is :no_space { "" } else { gap },
        if slip is :first_star { "****" } else { "***" },
        if slip is :no_first_gap { "" } else { gap },
        "{first} {between} {last}",
        if slip is :no_last_gap { "" } else { gap },
        if slip is :last_star { "****" } else { "***" },
        " T= *****",
      ].join("")

      // Without the colon, they're read as any other stars are.
      as_fields = numbers_in("run{line.trim_prefix("run:")}").words().list().map(word => Text(word))
      is_one = slip is :nothing and (first, last) == ("OK", "x") and not between.has('*')
      expected = if is_one { as_fields.filter(number => number != "***") } else { as_fields }
      expect numbers_in(line) == expected.join(" ")
    }
  }
}

expect numbers_in("run: *** OK *** x *** a: *** OK ***") == "***"

test "a banner may name a step, but its stars never do" {
  expect step_of("run: *** AT step 12 ***") == "12"
  expect step_of(each("run: *** END OF STEP ***", "step: *** DONE ***")) is none
  expect step_of("step: *** RANK: ***") == "***"
}

fn invalid_in(text: Str) -> List<[u8]> {
  split(text, usual_step_words).numbers.filter(number => numbers.value_of(number) is none)
}

// Half of these are decimal digits, and a quarter can begin an exponent.
const hex_digits = "01257899eEdDabcF"

test "seven or more hex digits never hold an invalid number" (first: [u8; 7], rest: List<u8>) {
  id = (first[..] + rest).map(choice => hex_digits[Int(choice) % hex_digits.size]).utf8_lossy()
  for line in ["{id}", "commit {id}.", "md5={id}-dirty", "run-{id}", "out_{id}.nc", "({id})"] {
    expect invalid_in(line) == []
  }
}

test "a too-large number begins a word just if it's bare, and begins seven hex digits" {
  number = each("7e512", "1D999", "12e4567", "1234567E400", "9".repeat(310))
  rest = each("", "a", "aB", "ab12-e29b", "ax5")
  id = "{number}{rest}"
  is_word = id.cut('x').0.size >= 7
  expect numbers_in("q {id} 5") == if is_word { "5" } else { "{number} 5" }
  for start in ["-", "+", ".", "1."] {
    if not (start.has('.') and number.size > 300) {
      expect invalid_in("q {start}{id}") == ["{start}{number}".bytes]
    }
  }
}

expect numbers_in("1234567e+999 1234567 12e34ab 1e999.00") == "1234567e+999 1234567 12e34 1e999 00"
expect numbers_in("*** 12e4567 ***") == ""
expect step_of("step {"9".repeat(310)}") == "9".repeat(310)
