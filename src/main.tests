// These tests run the real main on a simulated machine. They try the command as a whole: its
// options, input, wait and ending. The files in end_to_end/ each try one subject, with the helpers
// here.
import tasks
import server/scenarios { CommandResult, HostProcess, run_command, start_command, write_file }

pub fn with_tool(scene: fn()) {
  scenarios.run(
    main,
    autostart: false,
    files: [("log", "0: hello\n1: hello"), ("hosts", "a:3\nb:3\nc:3\nd:3\ne:3\n")],
    scene,
  )
}

// `patterns` are the lines of the file `bounds`.
pub fn expect_output(
  arguments: Str,
  input: [Str],
  output: [Str],
  patterns: [Str] = [],
  exit_code: u8 = 0,
  stderr: Str = "",
) {
  with_tool(() => {
    write_file("bounds", patterns.join("\n"))
    expect run_command(arguments, input: input.join("\n"))
      == CommandResult { stdout: output.map(line => "{line}\n").join(""), exit_code, stderr }
  })
}

// Types the input, lets the time pass, and returns the lines that were written meanwhile.
pub fn after(tool: HostProcess, input: Str, time: Duration) -> List<Text> {
  before = tool.stdout().size
  tool.type_text(input)
  _ = tasks.sleep(time)
  tool.stdout()[before..].lines().map(line => Text(line))
}

test "each message is written once, with its ranges, outliers and invalid values" with scenarios {
  expect_output(
    "",
    [
      "2: step    1 T=  281.5 K",
      "0: step 1 T= 280.0 K",
      "srun: a warning",
      "4: step 1 T=   NaN K",
      "1: step 1 T=9999.0 K",
      "3: step 1 T= 283.0 K",
    ],
    [
      "step 1  said       3  0,2-3: step 1 T= [280.0..283.0] K",
      "step 1  OUTLIER    1  1: step 1 T= 9999.0 K",
      "step 1  INVALID    1  4: step 1 T= NaN K",
      "step -  other      1  -: srun: a warning",
    ],
  )
}

test "a repeated message is matched with the others' same repeat" with scenarios {
  expect_output(
    "",
    ["0: error 9", "0: error 1", "1: error 8", "1: error 2"],
    ["step -  said       2  0-1: error [8..9]", "step -  said       2  0-1: error [1..2]"],
  )
}

test "a host file has to be well formed, and agree with the count" with scenarios {
  with_tool(() => {
    expect run_command("-m hosts -n 15") == CommandResult {}
    expect run_command("-m hosts -n 16") == CommandResult {
      exit_code: 2,
      stderr: "chorus: --machines has 15 processes, but --processes is 16\n",
    }

    expect run_command("-m log") == CommandResult {
      exit_code: 2,
      stderr: "chorus: --machines: line 1 should be NAME, NAME:COUNT or NAME slots=COUNT\n",
    }
  })
}

test "a file or no input is read, and a mistake in the command line is refused" with scenarios {
  with_tool(() => {
    expect run_command("log") == CommandResult { stdout: "step -  said       2  0-1: hello\n" }
    expect run_command("") == CommandResult {}
    expect run_command("x")
      == CommandResult { exit_code: 2, stderr: "chorus: \"x\": no such file or folder\n" }
    for mistake in ["--step-word ''", "-n 0", "-n 2147483649", "--wait=-1s"] {
      expect run_command(mistake).exit_code == 2
    }

    expect run_command("--help").stdout.contains("usage")
  })
}

test "a message is written as soon as everyone has said it" with scenarios {
  with_tool(() => {
    tool = start_command("-n 2")
    expect after(tool, "0: step 1\n1: st", 1s) == []
    expect after(tool, "ep 1\n", 100ms) == ["step 1  said       2  0-1: step 1"]
    expect after(tool, "2: step 1\n", 100ms) == ["step -  other      1  -: 2: step 1"]
  })
}

test "the wait runs from a message's first line, and a straggler's line is late" with scenarios {
  with_tool(() => {
    tool = start_command("-n 3 --wait 10s")
    expect after(tool, "0: step 1 t=5\n", 6s) == []
    expect after(tool, "1: step 1 t=6\n", 3900ms) == []
    expect after(tool, "", 200ms)
      == ["step 1  said       2  0-1: step 1 t=[5..6]", "step 1  SILENT     0  2: 1 process"]
    expect after(tool, "2: step 1 t=NaN\n", 100ms) == ["step 1  LATE,INVALID    1  2: step 1 t=NaN"]
    tool.close_input()
    expect tool.wait_for_exit(1s) == 0
  })
}

test "the wait is five seconds, however long the input was quiet before" with scenarios {
  with_tool(() => {
    tool = start_command("")
    expect after(tool, "", 1m) == []
    expect after(tool, "0: up\n", 4900ms) == []
    expect after(tool, "", 200ms) == ["step -  said       1  0: up"]
  })
}

test "a fill value doesn't hide a blow-up" with scenarios {
  expect_output(
    "-n 9 -b bounds",
    [
      "0: step 1 sst 9.96921e+36",
      "1: step 1 sst 0.996921E+37",
      "2: step 1 sst 288.1",
      "3: step 1 sst 288.3",
      "4: step 1 sst 288.2",
      "5: step 1 sst 305.0",
      "6: step 1 sst 912.4",
      "7: step 1 sst -999.0",
      "8: step 1 sst 9.96921e+36",
    ],
    [
      "step 1  said       3  2-4: step 1 sst [288.1..288.3]",
      "step 1  fill       3  0-1,8: step 1 sst 9.96921e+36",
      "step 1  OUTLIER    1  5: step 1 sst 305.0",
      "step 1  HIGH       1  6: step 1 sst 912.4",
      "step 1  fill       1  7: step 1 sst -999.0",
    ],
    patterns: ["# sea", "", `sst {271..310 fill 9.96921e36 -999}`],
    exit_code: 1,
  )
}

test "a blow-up is marked, though it's near the rest or has spread to all" with scenarios {
  expect_output(
    "-n 10 --bounds bounds",
    [
      "0: step 1 T= 343 K",
      "1: step 1 T= 344 K",
      "2: step 1 T= 345 K",
      "3: step 1 T= 346 K",
      "4: step 1 T= 347 K",
      "5: step 1 T= 348 K",
      "6: step 1 T= 349 K",
      "7: step 1 T= 350 K",
      "8: step 1 T= 351 K",
      "9: step 1 T= 352 K",
      "0: step 2 T= 900 K",
      "1: step 2 T= 901 K",
      "2: step 2 T= 902 K",
      "3: step 2 T= 903 K",
      "4: step 2 T= 904 K",
      "5: step 2 T= 905 K",
      "6: step 2 T= 906 K",
      "7: step 2 T= 907 K",
      "8: step 2 T= 908 K",
      "9: step 2 T= 1e30 K",
    ],
    [
      "step 1  said       8  0-7: step 1 T= [343..350] K",
      "step 1  HIGH       1  8: step 1 T= 351 K",
      "step 1  HIGH       1  9: step 1 T= 352 K",
      "step 2  HIGH       9  0-8: step 2 T= [900..908] K",
      "step 2  HIGH       1  9: step 2 T= 1e30 K",
    ],
    patterns: [`T={150..350}K`],
    exit_code: 1,
  )
}

test "each of a line's numbers has its own terms, and kinds combine" with scenarios {
  expect_output(
    "-n 4 -b bounds",
    [
      "0: step 4 level 7 u,v,w= 10.0 -5.0 0.1",
      "1: step 4 level 7 u,v,w=-200.0 151.0 999.0",
      "2: step 4 level 7 u,v,w= NaN-160.5 0.2",
      "3: step 4 level 7 u,v,w= 11.0 -6.0 0.3",
    ],
    [
      "step 4  said       2  0,3: step 4 level 7 u,v,w= [10.0..11.0] [-6.0..-5.0] [0.1..0.3]",
      "step 4  LOW,HIGH,fill    1  1: step 4 level 7 u,v,w= -200.0 151.0 999.0",
      "step 4  INVALID,LOW    1  2: step 4 level 7 u,v,w= NaN -160.5 0.2",
    ],
    patterns: [`level {} u,v,w= {-150..150} {-150..150} {..50 fill 999}`],
    exit_code: 1,
  )
}

test "a pattern applies wherever it fits, and the earliest wins" with scenarios {
  expect_output(
    "-n 1 -b bounds",
    [
      "0: step 5 dT= 5",
      "0: top   T= 900",
      "0: soil T= 900 q= 0.5",
      "0: old T= 280 new T= 100",
      "0: T2 100",
      "0: depth 12 mm",
      "0: depth 12 m",
      "srun: T= 900",
    ],
    [
      "step 5  said       1  0: step 5 dT= 5",
      "step 5  said       1  0: top T= 900",
      "step 5  HIGH       1  0: soil T= 900 q= 0.5",
      "step 5  LOW        1  0: old T= 280 new T= 100",
      "step 5  LOW        1  0: T2 100",
      "step 5  said       1  0: depth 12 mm",
      "step 5  HIGH       1  0: depth 12 m",
      "step -  other      1  -: srun: T= 900",
    ],
    patterns: [
      `soil T= {} q= {0..1}`,
      `top T= {100..2000}`,
      `T= {150..350}`,
      `T2 {150..350}`,
      `{0..9} m`,
    ],
    exit_code: 1,
  )
}

test "a fill value doesn't set the finest digit, or count among the three values needed"
    with scenarios {
  expect_output(
    "-n 4 -b bounds",
    [
      "0: step 6 its 12",
      "1: step 6 its 12",
      "2: step 6 its 14",
      "3: step 6 its -9.999",
      "0: step 7 its 12",
      "1: step 7 its 80",
      "2: step 7 its -9.999",
      "3: step 7 its -9.999",
      "0: q 1",
      "1: q 1",
      "2: q 1",
      "3: q NaN",
    ],
    [
      "step 6  said       3  0-2: step 6 its [12..14]",
      "step 6  fill       1  3: step 6 its -9.999",
      "step 7  said       2  0-1: step 7 its [12..80]",
      "step 7  fill       2  2-3: step 7 its -9.999",
      "step 7  said       3  0-2: q 1",
      "step 7  INVALID    1  3: q NaN",
    ],
    patterns: [`its {1..99 fill -9.999}`],
    exit_code: 1,
  )
}

test "patchy rain is healthy, and a pattern that matched nothing is named" with scenarios {
  expect_output(
    "-n 5 -b bounds",
    [
      "0: step 3 rain 0.0 mm",
      "1: step 3 rain 0.0 mm",
      "2: step 3 rain 42.5 mm",
      "3: step 3 rain 0.0 mm",
      "4: step 3 rain -1.0 mm",
      "0: snow 0.0 mm",
      "1: snow 0.0 mm",
      "2: snow 42.5 mm",
      "3: snow 0.0 mm",
    ],
    [
      "step 3  said       4  0-3: step 3 rain [0.0..42.5] mm",
      "step 3  fill       1  4: step 3 rain -1.0 mm",
      "step 3  said       3  0-1,3: snow 0.0 mm",
      "step 3  OUTLIER    1  2: snow 42.5 mm",
      "step 3  SILENT     0  4: 1 process",
    ],
    patterns: [`rain {0.. fill -1 patchy} mm`, "# snow", `Snow {0.. patchy}`],
    stderr: "chorus: --bounds: line 3 matched nothing\n",
  )
}

test "a pattern matches though its terms lose, but not in a line that's no message" with scenarios {
  expect_output(
    "-n 1 -b bounds",
    ["0: T 5", "q -1", "1: u NaN"],
    [
      "step -  said       1  0: T 5",
      "step -  other      1  -: q -1",
      "step -  other      1  -: 1: u NaN",
    ],
    patterns: [`T {0..}`, `T {9..}`, `q {0..}`, `T {}`, `u {0..}`],
    stderr: "chorus: --bounds: line 3 matched nothing\nchorus: --bounds: line 5 matched nothing\n",
  )
}

test "an invalid number fails the run even if the file has no patterns" with scenarios {
  expect_output("-b bounds", ["0: NaN"], ["step -  INVALID    1  0: NaN"], exit_code: 1)
}

test "a signal keeps its exit code, and patterns that matched nothing are still named"
    with scenarios {
  with_tool(() => {
    write_file("bounds", "T \{0..}\nq \{0..}\n")
    tool = start_command("-b bounds")
    expect after(tool, "0: T -1\n", 1s) == []
    tool.signal(:term)
    expect tool.wait_for_exit(1s) == 143
    expect tool.stdout() == "step -  LOW        1  0: T -1\n"
    expect tool.stderr() == "chorus: --bounds: line 2 matched nothing\n"
  })
}

test "a bad bounds file is refused before any input is read" with scenarios {
  (text, problem) = each(
    ("# air\nT= \{150..350}\nq \{1..0}\n", "line 3 has LOW above HIGH"),
    ("T2 \{150..350}\nT at 850 hPa \{150..350}\n", "line 2 has a number outside braces"),
    ("T=", "line 1 has no braces"),
    (`T= {0..`, "line 1 has unpaired braces"),
    (`T= {fill NaN}`, "line 1 has the invalid number NaN"),
    (
      `T= {0-5}`,
      `line 1 has the malformed term 0-5, where {LOW..HIGH fill VALUES patchy} is expected`,
    ),
  )
  with_tool(() => {
    write_file("bounds", text)
    expect run_command("-n 1 -b bounds", input: "0: step 1 T= 280\n")
      == CommandResult { exit_code: 2, stderr: "chorus: --bounds: {problem}\n" }
    expect start_command("-b bounds").wait_for_exit(1s) == 2
  })
}

test "a bounds file that can't be read is refused" with scenarios {
  with_tool(() => {
    expect run_command("-b x log")
      == CommandResult { exit_code: 2, stderr: "chorus: \"x\": no such file or folder\n" }
  })
}

test "--digits shortens the ends of a range" with scenarios {
  expect_output(
    "-n 4 --digits 4",
    [
      "0: step 1 mean T= 288.04998779296875 K",
      "1: step 1 mean T= 268.21374511718750 K",
      "2: step 1 mean T= 309.48760986328125 K",
      "3: step 1 mean T= 295.55123901367188 K",
    ],
    ["step 1  said       4  0-3: step 1 mean T= [268.2..309.5] K"],
  )
}

test "a shortened end keeps its sign and its exponent" with scenarios {
  expect_output(
    "-n 2 -d 3",
    [
      "0: step 2 u,v=-0.32478E+02-6.1278",
      "1: step 2 u,v= 0.34682D+02-5.0321",
      "0: energy 0.12341+105",
      "1: energy 0.45678+105",
      "0: w -.012378",
      "1: w +.045678",
    ],
    [
      "step 2  said       2  0-1: step 2 u,v=[-0.325E+02..0.347D+02] [-6.13..-5.03]",
      "step 2  said       2  0-1: energy [0.123+105..0.457+105]",
      "step 2  said       2  0-1: w [-.0124..+.0457]",
    ],
  )
}

test "whole numbers and short ends stay, and one digit stays after the point" with scenarios {
  expect_output(
    "-n 2 -d 3",
    [
      "0: step 3 cells 11004",
      "1: step 3 cells 14567",
      "0: p 99871.23 Pa",
      "1: p 101325.78 Pa",
      "0: cfl 0.5",
      "1: cfl 0.75",
      "0: rain 0.00000000 mm",
      "1: rain 0.00123678 mm",
      "0: snow 0.00000E+00",
      "1: snow 0.25000E+01",
    ],
    [
      "step 3  said       2  0-1: step 3 cells [11004..14567]",
      "step 3  said       2  0-1: p [99871.2..101325.8] Pa",
      "step 3  said       2  0-1: cfl [0.5..0.75]",
      "step 3  said       2  0-1: rain [0.0..0.00124] mm",
      "step 3  said       2  0-1: snow [0.0E+00..0.250E+01]",
    ],
  )
}

test "a carry leaves an end one digit more" with scenarios {
  expect_output(
    "-n 2 -d 4",
    [
      "0: step 4 wind 9.12341",
      "1: step 4 wind 9.99996",
      "0: cloud 0.51231E+02",
      "1: cloud 0.99996E+02",
    ],
    [
      "step 4  said       2  0-1: step 4 wind [9.123..10.000]",
      "step 4  said       2  0-1: cloud [0.5123E+02..1.0000E+02]",
    ],
  )
}

test "a number that's shown alone keeps its digits, and so does an other line" with scenarios {
  expect_output(
    "-n 5 -d 4",
    [
      "0: step 5 mass 5.1352917E+18 T 281.2345 q 0.0112341",
      "1: step 5 mass 5.1352917E+18 T 284.5678 q 0.0123456",
      "2: step 5 mass 5.1352917E+18 T 287.8765 q 0.0134567",
      "3: step 5 mass 5.1352917E+18 T 912.4321 q 0.0120001",
      "4: step 5 mass 5.1352917E+18 T NaN q 0.0125432",
      "0: netcdf-4.9.2 from 10.128.33.7",
      "1: netcdf-4.9.2 from 10.128.33.7",
      "2: netcdf-4.9.2 from 10.128.33.7",
      "3: netcdf-4.9.2 from 10.128.33.7",
      "4: netcdf-4.9.2 from 10.128.33.7",
      "srun: load [1.234567..2.345678]",
    ],
    [
      "step 5  said       3  0-2: step 5 mass 5.1352917E+18 T [281.2..287.9] q [0.01123..0.01346]",
      "step 5  OUTLIER    1  3: step 5 mass 5.1352917E+18 T 912.4321 q 0.0120001",
      "step 5  INVALID    1  4: step 5 mass 5.1352917E+18 T NaN q 0.0125432",
      "step 5  said       5  0-4: netcdf-4.9.2 from 10.128.33.7",
      "step -  other      1  -: srun: load [1.234567..2.345678]",
    ],
  )
}

test "bounds are judged on all the digits, and a line of any kind is shortened" with scenarios {
  expect_output(
    "-n 13 -b bounds -d 4",
    [
      "0: step 6 T 281.2345",
      "1: step 6 T 287.8765",
      "2: step 6 T 9.96921e+36",
      "3: step 6 T 350.004",
      "4: step 6 T 900.1234",
      "5: step 6 T 901.1234",
      "6: step 6 T 902.1234",
      "7: step 6 T 903.1234",
      "8: step 6 T 904.1234",
      "9: step 6 T 905.1234",
      "10: step 6 T 906.1234",
      "11: step 6 T 907.1234",
      "12: step 6 T 908.5678",
    ],
    [
      "step 6  said       2  0-1: step 6 T [281.2..287.9]",
      "step 6  fill       1  2: step 6 T 9.96921e+36",
      "step 6  HIGH       1  3: step 6 T 350.004",
      "step 6  HIGH       9  4-12: step 6 T [900.1..908.6]",
    ],
    patterns: [`T {150..350 fill 9.96921e36}`],
    exit_code: 1,
  )
}

test "a shortened range still holds its numbers, and is still a range" with scenarios {
  expect_output(
    "-n 2 -d 3",
    ["0: T 1.239 u-5.671 q 2.00001", "1: T 4.561 u-1.239 q 2.00002"],
    ["step -  said       2  0-1: T [1.23..4.57] u [-5.68..-1.23] q [2.00..2.01]"],
  )
}

test "an outlier is judged on all its digits, and a shortened range stops short of it"
    with scenarios {
  expect_output(
    "-n 4 -d 2",
    ["0: q 1.0001", "1: q 1.0002", "2: q 1.0003", "3: q 1.05"],
    ["step -  said       3  0-2: q [1.0..1.01]", "step -  OUTLIER    1  3: q 1.05"],
  )
}

test "an end keeps more digits if it would reach a value of another kind" with scenarios {
  expect_output(
    "-n 5 -d 4 -b bounds",
    [
      "0: step 1 T 288.1001",
      "1: step 1 T 288.1002",
      "2: step 1 T 288.1003",
      "3: step 1 T 288.1002",
      "4: step 1 T 288.15",
      "0: mass 0.999999999995",
      "1: mass 1.000000000004",
      "2: mass 1.000000000001",
      "3: mass 0.999999999998",
      "4: mass 1.0000006",
      "0: h 5.25091",
      "1: h 5.25092",
      "2: h 5.25093",
      "3: h 5.25092",
      "4: h 5.25000",
      "0: p 280.15",
      "1: p 300.5",
      "2: p 320.25",
      "3: p 349.941",
      "4: p 349.96",
    ],
    [
      "step 1  said       4  0-3: step 1 T [288.1..288.11]",
      "step 1  OUTLIER    1  4: step 1 T 288.15",
      "step 1  said       4  0-3: mass [0.9999..1.0000001]",
      "step 1  OUTLIER    1  4: mass 1.0000006",
      "step 1  said       4  0-3: h [5.2509..5.251]",
      "step 1  OUTLIER    1  4: h 5.25000",
      "step 1  said       4  0-3: p [280.1..349.95]",
      "step 1  HIGH       1  4: p 349.96",
    ],
    patterns: [`p {..349.95}`],
    exit_code: 1,
  )
}

test "an end is compared by its digits, and may need more than a double has" with scenarios {
  expect_output(
    "-n 3 -d 2 -b bounds",
    [
      "0: a 0.5",
      "1: a 1.000000000000000111022",
      "2: a 1.000000000000000111023",
      "0: b 0.5",
      "1: b 1.099",
      "2: b 1.10000000000000009",
      "0: c 1.1E+308",
      "1: c 1.79764E+308",
      "2: c 1.79766E+308",
      "0: d 0.1",
      "1: d 0.100000000000000001",
      "2: d 0.102",
    ],
    [
      "step -  said       2  0-1: a [0.5..1.000000000000000111022]",
      "step -  HIGH       1  2: a 1.000000000000000111023",
      "step -  said       2  0-1: b [0.5..1.1]",
      "step -  HIGH       1  2: b 1.10000000000000009",
      "step -  said       2  0-1: c [1.1E+308..1.79764E+308]",
      "step -  HIGH       1  2: c 1.79766E+308",
      "step -  said       1  2: d 0.102",
      "step -  fill       2  0-1: d [0.1..0.101]",
    ],
    patterns: [`a {..1.0}`, `b {..1.0995}`, `c {..1.79765E+308}`, `d {fill 0.1}`],
    exit_code: 1,
  )
}

test "a shortened end may pass a value of its own kind" with scenarios {
  expect_output(
    "-n 3 -d 2",
    ["0: q 1.01 5", "1: q 1.02 5", "2: q 1.03 NaN"],
    ["step -  said       2  0-1: q [1.0..1.1] 5", "step -  INVALID    1  2: q 1.03 NaN"],
  )
}

test "a step, and equal numbers that are spelled differently, aren't shortened" with scenarios {
  expect_output(
    "-n 2 -d 1",
    ["0: step 06:00:30.125 dt 1.2500", "1: step 06:00:30.125 dt 0.125E+01"],
    ["step 6:00:30.125  said       2  0-1: step 06:00:30.125 dt 1.2500"],
  )
}

test "ranges are shortened in late and invalid lines, and when the input ends" with scenarios {
  with_tool(() => {
    tool = start_command("-n 5 -d 2")
    expect after(tool, "0: q 1.26 1\n1: q 1.34 1\n", 6s)[0]
      == "step -  said       2  0-1: q [1.2..1.4] 1"
    expect after(tool, "2: q 1.26 -1.#IND00\n3: q 1.34 -1.#IND00\n", 1s) == []
    tool.close_input()
    expect tool.wait_for_exit(1s) == 0
    expect tool.stdout().lines()[2] == "step -  LATE,INVALID    2  2-3: q [1.2..1.4] -1.#IND00"
  })
}

test "--digits takes a whole number from 1 to 17" with scenarios {
  with_tool(() => {
    for mistake in ["0", "18", "-1", "2.5", "4.0", "x", "''", ""] {
      result = run_command("-n 1 --digits {mistake}", input: "0: step 1 T 280.5\n")
      expect result.exit_code == 2 and result.stdout == "" and result.stderr.contains("digits")
    }

    expect run_command("-d {each(1, 17)}") == CommandResult {}
  })
}

test "a host file may have comments and slots, and has to agree with the count" with scenarios {
  with_tool(() => {
    write_file("hosts", "# the job\na:2\nb slots=2\nc:3\nd:2\n")
    input = "7: step 1 T= 283\n0: step 1 T= 280\n4: step 1 T= 282\n1: step 1 T= 281\n"
    output = [
      "step 1  said       4  0-1,4,7: step 1 T= [280..283]\n",
      "step 1  SILENT     0  2-3: 2 processes, all of b\n",
      "step 1  SILENT     0  5-6: 2 processes of 3 on c\n",
      "step 1  SILENT     0  8: 1 process on d\n",
    ]
    expect run_command("-m hosts", input: input) == CommandResult { stdout: output.join("") }
    expect run_command("-m hosts -n 8", input: "0: step 1\n") == CommandResult {
      exit_code: 2,
      stderr: "chorus: --machines has 9 processes, but --processes is 8\n",
    }
  })
}

test "a file may mix labels, and a time or a process beyond the job is no label" with scenarios {
  with_tool(() => {
    input = [
      "[0] step 2 cfl 0.41",
      "17:05 queue drained",
      "[1,1]<stdout>:step 2 cfl 0.42",
      "[3] step 2 cfl 0.44",
      "[1,2]<stderr>:step 2 cfl 0.43",
    ]
    output = [
      "step 2  said       3  0-2: step 2 cfl [0.41..0.43]\n",
      "step -  other      1  -: 17:05 queue drained\n",
      "step -  other      1  -: [3] step 2 cfl 0.44\n",
    ]
    write_file("job.txt", input.join("\n"))
    expect run_command("-n 3 job.txt") == CommandResult { stdout: output.join("") }
  })
}

test "a crowd of like outliers shares a line, and one beyond them has its own" with scenarios {
  times = List.filled_by(20, at => 10 + at % 3) + List.filled_by(9, at => 900 + at) + [50_000]
  expect_output(
    "-n 30",
    [List.filled_by(30, process => "{process}: step 3 took {times[process]} ms").join("\n")],
    [
      "step 3  said      20  0-19: step 3 took [10..12] ms",
      "step 3  OUTLIER    9  20-28: step 3 took [900..908] ms",
      "step 3  OUTLIER    1  29: step 3 took 50000 ms",
    ],
  )
}

test "a low end stays as printed if it's that close to a LOW value" with scenarios {
  expect_output(
    "-n 4 -d 2 -b bounds",
    [
      "0: step 4 q 0.1234",
      "1: step 4 q 0.4567",
      "2: step 4 q 0.1231",
      "3: step 4 q 0.459",
    ],
    [
      "step 4  said       2  0-1: step 4 q [0.1234..0.457]",
      "step 4  LOW        1  2: step 4 q 0.1231",
      "step 4  fill       1  3: step 4 q 0.459",
    ],
    patterns: [`q {0.1232..1 fill 0.459}`],
    exit_code: 1,
  )
}

test "a reader that goes away ends the tool with 141" with scenarios {
  with_tool(() => {
    tool = start_command("log")
    tool.close_output()
    expect tool.wait_for_exit(1m) == 141
  })
}

test "a signal ends the wait, and loses no line that was read" with scenarios {
  with_tool(() => {
    tool = start_command("-n 2 --wait 1h")
    expect after(tool, "0: step 1\n0: cut sh", 1s) == []
    number = each(1, 2, 15)
    tool.signal(match number {
      1 => :hup
      2 => :int
      else => :term
    })

    expect tool.wait_for_exit(1s) == 128 + number
    expect tool.stdout().lines() == [
      "step 1  said       1  0: step 1",
      "step 1  SILENT     0  1: 1 process",
      "step 1  said       1  0: cut sh",
    ]
  })
}

const fragments: List<Text> = [
  "\n0: ", "\n1: ", "\n2: ", "\n[3] ", "\n", "step ", " ", "\r", "1", "0", "-", ".", "e", "D+9999",
  "e-999", "e308",
  "1.0+105", "***", "NaN", "x", ":",
]

test "the counts add up to the input's lines, whatever they hold" (choices: List<u8>)
    with scenarios {
  var input = List<u8>()
  for choice in choices {
    if choice < 240 {
      input.extend(fragments[Int(choice) % fragments.size])
    } else {
      input.push(choice)
    }
  }

  input.push('\n')
  with_tool(() => {
    result = run_command("", input: input)
    expect result.exit_code == 0
    var total = 0
    for line in result.stdout.lines() {
      total += line.words().get(3)?.to_int() else panic("no count in {line}")
    }

    expect total == input.count(byte => byte == '\n')
  })
}

test "a lone line comes out as it was printed, apart from its spaces" (choices: List<u8>)
    with scenarios {
  in_line = fragments.filter(fragment => not fragment.contains("\n"))
  text = choices.map(choice => in_line[Int(choice) % in_line.size]).join("")
  with_tool(() => {
    shown = run_command("", input: "0: {text}\n").stdout.cut_text("  0:").1 else panic("no list")
    expect shown.words().list().join("") == text.words().list().join("")
  })
}
