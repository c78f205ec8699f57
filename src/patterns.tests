import ./steps

fn parse(line: [u8]) -> Pattern { Pattern.parse(line, steps.usual_step_words) }

// Returns each of the message's numbers at which the pattern's first braces fit.
fn starts(line: [u8], message: [u8]) -> List<Int> {
  pattern = parse(line)
  words = wording.split(message, steps.usual_step_words).wording()
  pieces = wording.pieces_of(words)
  List.filled_by(pieces.size, at => Int(at)).filter(at => pattern.fits(pieces, at))
}

test "a pattern fits wherever its wording is, and fits may overlap" {
  expect starts(`T= {}`, "old T= 280 q= 1 new T= NaN") == [0, 2]
  expect starts(`level {} u,v= {} {}`, "step 4 level 7 u,v=-1.0-2.0 3") == [1]
  expect starts(`{} {}`, "1 2 3 and 4") == [0, 1]
  expect starts(`u {} {}`, "u 1") == []
  expect starts(`u {} v {}`, "u 1 and v 2") == []
}

test "case matters, and padding is compared as in wordings" {
  expect starts(`Snow {}`, "snow 1") == []
  expect starts(`top   T={}K`, "top\tT=   280 K") == [0]
  expect starts(`T= {} K`, "T=280K") == [0]
  expect starts(`T = {}`, "T= 280") == []
  expect starts(`levels {}-{}`, "levels 1-5") == [0]
  expect starts(`*** T {} ***`, "*** T 5 ***") == [0]
}

test "a point that ends a number is padding, in the pattern and in the message" {
  (in_pattern, in_message) = (each("", "."), each("", "."))
  for rest in ["", " K", ", q", ")", "]"] {
    expect starts("T= \{}{in_pattern}{rest}", "T= 280{in_message}{rest}") == [0]
  }

  expect starts("u \{}{in_pattern} \{}{in_pattern}\r", "u 1{in_message}-0.5 m") == [0]
}

test "a point that isn't padding has to be in both the pattern and the message" {
  expect starts(`v {}.{}`, "v 1.2.3 v 1.2 3") == [0]
  expect starts(`{}.nc`, "out_17.nc out_17nc") == [0]
  expect starts(`{} . K`, "1 . K 2. K 3 K") == [0]
}

test "a pattern may not cut a word" {
  other = each("d", "_", "x2", "Δ", "风")
  expect starts(`T= {}`, "{other}T= 5") == []
  expect starts(`{} m`, "12 m{other}") == []
  expect starts(`{} m`, "12 m2") == []
}

test "a pattern may begin or end at a mark that's no part of a word, or at a number" {
  mark = each("(", "-", "/", " x ", "→")
  expect starts(`T= {} m`, "a{mark}T= 5 m{mark}s") == [0]
  expect starts(`= {}%`, "rh= 5%rel") == [0]
  expect starts(`T={}`, "T=280K") == [0]
  expect starts(`{}`, "out_17") == [0]
  expect starts(`step {}`, "step12") == [0]
}

test "a pattern's bytes are compared even if they aren't UTF-8" {
  degrees: [u8; 2] = [0xb0, 'C']
  expect starts(concat([`{} `, degrees]), concat(["5 C, 6", degrees])) == [1]
  expect starts(`C {}`, concat(["T", degrees, " 6"])) == [0]
}

test "only braces with something in them have terms" {
  expect parse(`T2 {} { } {patchy}`).braces == [none, none, Terms { is_patchy: true }]
}

test "a bad line is refused" {
  expect parse("T= 5") fails :no_braces
  expect parse(`T {1..0}`) fails :bad_terms(:low_above_high)
  for line in [`T {`, `T }`, `T }{`, `T {{}}`, `T {} }`, `T {0.. {1..}`] {
    expect parse(line) fails :unpaired_braces
  }

  for line in [`T at 850 hPa {}`, `{}5`, `T_2 {}`, `2m T {}`, `NaN {}`, `{} ***`, `step12 T {}`] {
    expect parse(line) fails :number_outside
  }
}
