// Process 0 says the first line's numbers, process 1 the second's, and so on.
fn rows_of(lines: [Str]) -> List<Text> {
  var sayings = List<Saying>()
  for process, line in lines {
    sayings.push(Saying { process, numbers: line.words().map(word => numbers.read(word)) })
  }

  summarize(sayings).map(row => {
    fields = row.fields.map(field => field.text().utf8_lossy()).join(" ")
    "{row.count} of {row.processes}: {fields}"
  })
}

expect rows_of([]) == []
expect rows_of(["", ""]) == ["2 of 0-1: "]

test "differing numbers become a range, as they were printed" {
  expect rows_of(["7 9.50", "7 1.0D+01", "7.0 9.25"]) == ["3 of 0-2: 7 [9.25..1.0D+01]"]
  expect rows_of(["9007199254740993", "9007199254740992"])
    == ["2 of 0-1: [9007199254740992..9007199254740993]"]
}

test "each invalid value has a row of its own" {
  expect rows_of(["NaN 1", "2 2", "3 NaN", "4 4", "NaN 5", "*** 6", "5 5"])
    == ["3 of 1,3,6: [2..5] [2..5]", "2 of 0,4: NaN [1..5]", "1 of 2: 3 NaN", "1 of 5: *** 6"]
}
