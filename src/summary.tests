// Process 0 says the first line's numbers, process 1 the second's, and so on.
fn rows_of(lines: [Str]) -> List<Text> {
  var sayings = List<Saying>()
  for process, line in lines {
    sayings.push(Saying { process, numbers: line.words().map(word => numbers.read(word)) })
  }

  summarize(sayings, Precedent {}).map(row => {
    fields = row.fields.map(field => field.text().utf8_lossy()).join(" ")
    "{row.count} of {row.processes}: {fields}{if row.is_outlier { " (outlier)" } else { "" }}"
  })
}

expect rows_of([]) == []
expect rows_of(["", ""]) == ["2 of 0-1: "]

test "differing numbers become a range, as they were printed" {
  expect rows_of(["7 9.50", "7 1.0D+01", "7.0 9.25"]) == ["3 of 0-2: 7 [9.25..1.0D+01]"]
  expect rows_of(["9007199254740993", "9007199254740992"])
    == ["2 of 0-1: [9007199254740992..9007199254740993]"]
}

test "each invalid value has a row of its own" {
  expect rows_of(["NaN 1", "2 2", "3 NaN", "4 4", "NaN 5", "*** 6", "5 5"])
    == ["3 of 1,3,6: [2..5] [2..5]", "2 of 0,4: NaN [1..5]", "1 of 2: 3 NaN", "1 of 5: *** 6"]
}

test "each outlier has a row of its own, whichever of its numbers is distant" {
  expect rows_of([
    "900 1", "280 2", "281 3", "282 77", "283 2", "1e36 1", "284 2", "NaN 88", "285 1",
  ])
    == [
      "5 of 1-2,4,6,8: [280..285] [1..3]",
      "1 of 0: 900 1 (outlier)",
      "1 of 3: 282 77 (outlier)",
      "1 of 5: 1e36 1 (outlier)",
      "1 of 7: NaN 88 (outlier)",
    ]
}

expect rows_of(["NaN", "NaN", "NaN"]) == ["3 of 0-2: NaN"]
