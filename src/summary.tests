import ./ranges

// Process 0 says the first line's numbers, process 1 the second's, and so on. The terms are for the
// first number.
fn rows_of(lines: [Str], terms: Str = "") -> List<Text> {
  var sayings = List<Saying>()
  for process, line in lines {
    sayings.push(Saying { process, numbers: line.words().map(word => numbers.read(word)) })
  }

  fit = Fit { terms: Map.of_pairs([(0, Terms.parse(terms))]) }
  summarize(sayings, fit, Precedent {}).map(row => {
    fields = ranges.show(row, none).map(field => field.utf8_lossy()).join(" ")
    var text = "{row.count} of {row.processes}: {fields}"
    if row.has(:low) { text.add(" (low)") }
    if row.has(:high) { text.add(" (high)") }
    if row.has(:outlier) { text.add(" (outlier)") }
    if row.has(:fill) { text.add(" (fill)") }
    text
  })
}

expect rows_of([]) == []
expect rows_of(["", ""]) == ["2 of 0-1: "]

test "differing numbers become a range, as they were printed" {
  expect rows_of(["7 9.50", "7 1.0D+01", "7.0 9.25"]) == ["3 of 0-2: 7 [9.25..1.0D+01]"]
  expect rows_of(["9007199254740993", "9007199254740992"])
    == ["2 of 0-1: [9007199254740992..9007199254740993]"]
}

test "each invalid value has a row of its own" {
  expect rows_of(["NaN 1", "2 2", "3 NaN", "4 4", "NaN 5", "*** 6", "5 5"])
    == ["3 of 1,3,6: [2..5] [2..5]", "2 of 0,4: NaN [1..5]", "1 of 2: 3 NaN", "1 of 5: *** 6"]
}

test "each outlier has a row of its own, whichever of its numbers is distant" {
  expect rows_of([
    "900 1", "280 2", "281 3", "282 77", "283 2", "1e36 1", "284 2", "NaN 88", "285 1",
  ])
    == [
      "5 of 1-2,4,6,8: [280..285] [1..3]",
      "1 of 0: 900 1 (outlier)",
      "1 of 3: 282 77 (outlier)",
      "1 of 5: 1e36 1 (outlier)",
      "1 of 7: NaN 88 (outlier)",
    ]
}

expect rows_of(["NaN", "NaN", "NaN"]) == ["3 of 0-2: NaN"]

test "a value beyond its bounds is marked, however many agree and however near the rest are" {
  expect rows_of(["900", "900", "900"], "..350") == ["3 of 0-2: 900 (high)"]
  expect rows_of(["3", "0", "1", "2"], "1..2")
    == ["2 of 2-3: [1..2]", "1 of 0: 3 (high)", "1 of 1: 0 (low)"]
}

test "a fill value merges only with equal ones, even amid the usual values" {
  expect rows_of(["0", "-1", "2", "-0.0", "3", "0.2D+01"], "fill 2 0")
    == ["2 of 1,4: [-1..3]", "2 of 0,3: 0 (fill)", "2 of 2,5: 2 (fill)"]
  expect rows_of(["9007199254740993", "9007199254740992"], "fill 9007199254740992")
    == ["2 of 0-1: [9007199254740992..9007199254740993] (fill)"]
}

test "a patchy number is no outlier, but another in its line may be" {
  expect rows_of(["0 1", "0 1", "90 1", "0 90", "-1 1"], "0.. patchy")
    == ["3 of 0-2: [0..90] 1", "1 of 3: 0 90 (outlier)", "1 of 4: -1 1 (low)"]
}

test "a crowd on each side is grouped by its own finest digit" {
  // So many agree on each side that its finest digit is its spread.
  digits = List.filled(18, 0) + [1, 2, 3, 4, 5, 6, 7, 8]
  lines = digits.map(digit => "10{digit}") + digits.map(digit => "-10{digit}.00") + ["0.001"]
  rows = rows_of(lines.map(line => line[..]), "0..1")
  expect rows[..4] == [
    "1 of 52: 0.001",
    "26 of 0-25: [100..108] (high)",
    "18 of 26-43: -100.00 (low)",
    "1 of 44: -101.00 (low)",
  ]

  expect rows.size == 11
}
