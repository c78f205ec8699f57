// What --bounds marks, and how a bad bounds file is refused.
import server/scenarios { CommandResult, run_command, start_command, write_file }
import ../main { after, expect_output, with_tool }

test "a fill value doesn't hide a blow-up" with scenarios {
  expect_output(
    "-n 9 -b bounds",
    [
      "0: step 1 sst 9.96921e+36",
      "1: step 1 sst 0.996921E+37",
      "2: step 1 sst 288.1",
      "3: step 1 sst 288.3",
      "4: step 1 sst 288.2",
      "5: step 1 sst 305.0",
      "6: step 1 sst 912.4",
      "7: step 1 sst -999.0",
      "8: step 1 sst 9.96921e+36",
    ],
    [
      "step 1  said       3  2-4: step 1 sst [288.1..288.3]",
      "step 1  fill       3  0-1,8: step 1 sst 9.96921e+36",
      "step 1  OUTLIER    1  5: step 1 sst 305.0",
      "step 1  HIGH       1  6: step 1 sst 912.4",
      "step 1  fill       1  7: step 1 sst -999.0",
    ],
    patterns: ["# sea", "", `sst {271..310 fill 9.96921e36 -999}`],
    exit_code: 1,
  )
}

test "a blow-up is marked, though it's near the rest or has spread to all" with scenarios {
  expect_output(
    "-n 10 --bounds bounds",
    [
      "0: step 1 T= 343 K",
      "1: step 1 T= 344 K",
      "2: step 1 T= 345 K",
      "3: step 1 T= 346 K",
      "4: step 1 T= 347 K",
      "5: step 1 T= 348 K",
      "6: step 1 T= 349 K",
      "7: step 1 T= 350 K",
      "8: step 1 T= 351 K",
      "9: step 1 T= 352 K",
      "0: step 2 T= 900 K",
      "1: step 2 T= 901 K",
      "2: step 2 T= 902 K",
      "3: step 2 T= 903 K",
      "4: step 2 T= 904 K",
      "5: step 2 T= 905 K",
      "6: step 2 T= 906 K",
      "7: step 2 T= 907 K",
      "8: step 2 T= 908 K",
      "9: step 2 T= 1e30 K",
    ],
    [
      "step 1  said       8  0-7: step 1 T= [343..350] K",
      "step 1  HIGH       1  8: step 1 T= 351 K",
      "step 1  HIGH       1  9: step 1 T= 352 K",
      "step 2  HIGH       9  0-8: step 2 T= [900..908] K",
      "step 2  HIGH       1  9: step 2 T= 1e30 K",
    ],
    patterns: [`T={150..350}K`],
    exit_code: 1,
  )
}

test "each of a line's numbers has its own terms, and kinds combine" with scenarios {
  expect_output(
    "-n 4 -b bounds",
    [
      "0: step 4 level 7 u,v,w= 10.0 -5.0 0.1",
      "1: step 4 level 7 u,v,w=-200.0 151.0 999.0",
      "2: step 4 level 7 u,v,w= NaN-160.5 0.2",
      "3: step 4 level 7 u,v,w= 11.0 -6.0 0.3",
    ],
    [
      "step 4  said       2  0,3: step 4 level 7 u,v,w= [10.0..11.0] [-6.0..-5.0] [0.1..0.3]",
      "step 4  LOW,HIGH,fill    1  1: step 4 level 7 u,v,w= -200.0 151.0 999.0",
      "step 4  INVALID,LOW    1  2: step 4 level 7 u,v,w= NaN -160.5 0.2",
    ],
    patterns: [`level {} u,v,w= {-150..150} {-150..150} {..50 fill 999}`],
    exit_code: 1,
  )
}

test "a pattern applies wherever it fits, and the earliest wins" with scenarios {
  expect_output(
    "-n 1 -b bounds",
    [
      "0: step 5 dT= 5",
      "0: top   T= 900",
      "0: soil T= 900 q= 0.5",
      "0: old T= 280 new T= 100",
      "0: T2 100",
      "0: depth 12 mm",
      "0: depth 12 m",
      "srun: T= 900",
    ],
    [
      "step 5  said       1  0: step 5 dT= 5",
      "step 5  said       1  0: top T= 900",
      "step 5  HIGH       1  0: soil T= 900 q= 0.5",
      "step 5  LOW        1  0: old T= 280 new T= 100",
      "step 5  LOW        1  0: T2 100",
      "step 5  said       1  0: depth 12 mm",
      "step 5  HIGH       1  0: depth 12 m",
      "step -  other      1  -: srun: T= 900",
    ],
    patterns: [
      `soil T= {} q= {0..1}`,
      `top T= {100..2000}`,
      `T= {150..350}`,
      `T2 {150..350}`,
      `{0..9} m`,
    ],
    exit_code: 1,
  )
}

test "a fill value doesn't set the finest digit, or count among the three values needed"
    with scenarios {
  expect_output(
    "-n 4 -b bounds",
    [
      "0: step 6 its 12",
      "1: step 6 its 12",
      "2: step 6 its 14",
      "3: step 6 its -9.999",
      "0: step 7 its 12",
      "1: step 7 its 80",
      "2: step 7 its -9.999",
      "3: step 7 its -9.999",
      "0: q 1",
      "1: q 1",
      "2: q 1",
      "3: q NaN",
    ],
    [
      "step 6  said       3  0-2: step 6 its [12..14]",
      "step 6  fill       1  3: step 6 its -9.999",
      "step 7  said       2  0-1: step 7 its [12..80]",
      "step 7  fill       2  2-3: step 7 its -9.999",
      "step 7  said       3  0-2: q 1",
      "step 7  INVALID    1  3: q NaN",
    ],
    patterns: [`its {1..99 fill -9.999}`],
    exit_code: 1,
  )
}

test "patchy rain is healthy, and a pattern that matched nothing is named" with scenarios {
  expect_output(
    "-n 5 -b bounds",
    [
      "0: step 3 rain 0.0 mm",
      "1: step 3 rain 0.0 mm",
      "2: step 3 rain 42.5 mm",
      "3: step 3 rain 0.0 mm",
      "4: step 3 rain -1.0 mm",
      "0: snow 0.0 mm",
      "1: snow 0.0 mm",
      "2: snow 42.5 mm",
      "3: snow 0.0 mm",
    ],
    [
      "step 3  said       4  0-3: step 3 rain [0.0..42.5] mm",
      "step 3  fill       1  4: step 3 rain -1.0 mm",
      "step 3  said       3  0-1,3: snow 0.0 mm",
      "step 3  OUTLIER    1  2: snow 42.5 mm",
      "step 3  SILENT     0  4: 1 process",
    ],
    patterns: [`rain {0.. fill -1 patchy} mm`, "# snow", `Snow {0.. patchy}`],
    stderr: "chorus: --bounds: line 3 matched nothing\n",
  )
}

test "a pattern matches though its terms lose, but not in a line that's no message" with scenarios {
  expect_output(
    "-n 1 -b bounds",
    ["0: T 5", "q -1", "1: u NaN"],
    [
      "step -  said       1  0: T 5",
      "step -  other      1  -: q -1",
      "step -  other      1  -: 1: u NaN",
    ],
    patterns: [`T {0..}`, `T {9..}`, `q {0..}`, `T {}`, `u {0..}`],
    stderr: "chorus: --bounds: line 3 matched nothing\nchorus: --bounds: line 5 matched nothing\n",
  )
}

test "an invalid number fails the run even if the file has no patterns" with scenarios {
  expect_output("-b bounds", ["0: NaN"], ["step -  INVALID    1  0: NaN"], exit_code: 1)
}

test "a signal keeps its exit code, and patterns that matched nothing are still named"
    with scenarios {
  with_tool(() => {
    write_file("bounds", "T \{0..}\nq \{0..}\n")
    tool = start_command("-b bounds")
    expect after(tool, "0: T -1\n", 1s) == []
    tool.signal(:term)
    expect tool.wait_for_exit(1s) == 143
    expect tool.stdout() == "step -  LOW        1  0: T -1\n"
    expect tool.stderr() == "chorus: --bounds: line 2 matched nothing\n"
  })
}

test "a bad bounds file is refused before any input is read" with scenarios {
  (text, problem) = each(
    ("# air\nT= \{150..350}\nq \{1..0}\n", "line 3 has LOW above HIGH"),
    ("T2 \{150..350}\nT at 850 hPa \{150..350}\n", "line 2 has a number outside braces"),
    ("T=", "line 1 has no braces"),
    (`T= {0..`, "line 1 has unpaired braces"),
    (`T= {fill NaN}`, "line 1 has the invalid number NaN"),
    (
      `T= {0-5}`,
      `line 1 has the malformed term 0-5, where {LOW..HIGH fill VALUES patchy} is expected`,
    ),
  )
  with_tool(() => {
    write_file("bounds", text)
    expect run_command("-n 1 -b bounds", input: "0: step 1 T= 280\n")
      == CommandResult { exit_code: 2, stderr: "chorus: --bounds: {problem}\n" }
    expect start_command("-b bounds").wait_for_exit(1s) == 2
  })
}

test "a bounds file that can't be read is refused" with scenarios {
  with_tool(() => {
    expect run_command("-b x log")
      == CommandResult { exit_code: 2, stderr: "chorus: \"x\": no such file or folder\n" }
  })
}
