// How --digits shortens the ends of ranges.
import server/scenarios { CommandResult, run_command, start_command }
import ../main { after, expect_output, with_tool }

test "--digits shortens the ends of a range" with scenarios {
  expect_output(
    "-n 4 --digits 4",
    [
      "0: step 1 mean T= 288.04998779296875 K",
      "1: step 1 mean T= 268.21374511718750 K",
      "2: step 1 mean T= 309.48760986328125 K",
      "3: step 1 mean T= 295.55123901367188 K",
    ],
    ["step 1  said       4  0-3: step 1 mean T= [268.2..309.5] K"],
  )
}

test "a shortened end keeps its sign and its exponent" with scenarios {
  expect_output(
    "-n 2 -d 3",
    [
      "0: step 2 u,v=-0.32478E+02-6.1278",
      "1: step 2 u,v= 0.34682D+02-5.0321",
      "0: energy 0.12341+105",
      "1: energy 0.45678+105",
      "0: w -.012378",
      "1: w +.045678",
    ],
    [
      "step 2  said       2  0-1: step 2 u,v=[-0.325E+02..0.347D+02] [-6.13..-5.03]",
      "step 2  said       2  0-1: energy [0.123+105..0.457+105]",
      "step 2  said       2  0-1: w [-.0124..+.0457]",
    ],
  )
}

test "whole numbers and short ends stay, and one digit stays after the point" with scenarios {
  expect_output(
    "-n 2 -d 3",
    [
      "0: step 3 cells 11004",
      "1: step 3 cells 14567",
      "0: p 99871.23 Pa",
      "1: p 101325.78 Pa",
      "0: cfl 0.5",
      "1: cfl 0.75",
      "0: rain 0.00000000 mm",
      "1: rain 0.00123678 mm",
      "0: snow 0.00000E+00",
      "1: snow 0.25000E+01",
    ],
    [
      "step 3  said       2  0-1: step 3 cells [11004..14567]",
      "step 3  said       2  0-1: p [99871.2..101325.8] Pa",
      "step 3  said       2  0-1: cfl [0.5..0.75]",
      "step 3  said       2  0-1: rain [0.0..0.00124] mm",
      "step 3  said       2  0-1: snow [0.0E+00..0.250E+01]",
    ],
  )
}

test "a carry leaves an end one digit more" with scenarios {
  expect_output(
    "-n 2 -d 4",
    [
      "0: step 4 wind 9.12341",
      "1: step 4 wind 9.99996",
      "0: cloud 0.51231E+02",
      "1: cloud 0.99996E+02",
    ],
    [
      "step 4  said       2  0-1: step 4 wind [9.123..10.000]",
      "step 4  said       2  0-1: cloud [0.5123E+02..1.0000E+02]",
    ],
  )
}

test "a number that's shown alone keeps its digits, and so does an other line" with scenarios {
  expect_output(
    "-n 5 -d 4",
    [
      "0: step 5 mass 5.1352917E+18 T 281.2345 q 0.0112341",
      "1: step 5 mass 5.1352917E+18 T 284.5678 q 0.0123456",
      "2: step 5 mass 5.1352917E+18 T 287.8765 q 0.0134567",
      "3: step 5 mass 5.1352917E+18 T 912.4321 q 0.0120001",
      "4: step 5 mass 5.1352917E+18 T NaN q 0.0125432",
      "0: netcdf-4.9.2 from 10.128.33.7",
      "1: netcdf-4.9.2 from 10.128.33.7",
      "2: netcdf-4.9.2 from 10.128.33.7",
      "3: netcdf-4.9.2 from 10.128.33.7",
      "4: netcdf-4.9.2 from 10.128.33.7",
      "srun: load [1.234567..2.345678]",
    ],
    [
      "step 5  said       3  0-2: step 5 mass 5.1352917E+18 T [281.2..287.9] q [0.01123..0.01346]",
      "step 5  OUTLIER    1  3: step 5 mass 5.1352917E+18 T 912.4321 q 0.0120001",
      "step 5  INVALID    1  4: step 5 mass 5.1352917E+18 T NaN q 0.0125432",
      "step 5  said       5  0-4: netcdf-4.9.2 from 10.128.33.7",
      "step -  other      1  -: srun: load [1.234567..2.345678]",
    ],
  )
}

test "bounds are judged on all the digits, and a line of any kind is shortened" with scenarios {
  expect_output(
    "-n 13 -b bounds -d 4",
    [
      "0: step 6 T 281.2345",
      "1: step 6 T 287.8765",
      "2: step 6 T 9.96921e+36",
      "3: step 6 T 350.004",
      "4: step 6 T 900.1234",
      "5: step 6 T 901.1234",
      "6: step 6 T 902.1234",
      "7: step 6 T 903.1234",
      "8: step 6 T 904.1234",
      "9: step 6 T 905.1234",
      "10: step 6 T 906.1234",
      "11: step 6 T 907.1234",
      "12: step 6 T 908.5678",
    ],
    [
      "step 6  said       2  0-1: step 6 T [281.2..287.9]",
      "step 6  fill       1  2: step 6 T 9.96921e+36",
      "step 6  HIGH       1  3: step 6 T 350.004",
      "step 6  HIGH       9  4-12: step 6 T [900.1..908.6]",
    ],
    patterns: [`T {150..350 fill 9.96921e36}`],
    exit_code: 1,
  )
}

test "a shortened range still holds its numbers, and is still a range" with scenarios {
  expect_output(
    "-n 2 -d 3",
    ["0: T 1.239 u-5.671 q 2.00001", "1: T 4.561 u-1.239 q 2.00002"],
    ["step -  said       2  0-1: T [1.23..4.57] u [-5.68..-1.23] q [2.00..2.01]"],
  )
}

test "an outlier is judged on all its digits, and a shortened range stops short of it"
    with scenarios {
  expect_output(
    "-n 4 -d 2",
    ["0: q 1.0001", "1: q 1.0002", "2: q 1.0003", "3: q 1.05"],
    ["step -  said       3  0-2: q [1.0..1.01]", "step -  OUTLIER    1  3: q 1.05"],
  )
}

test "an end keeps more digits if it would reach a value of another kind" with scenarios {
  expect_output(
    "-n 5 -d 4 -b bounds",
    [
      "0: step 1 T 288.1001",
      "1: step 1 T 288.1002",
      "2: step 1 T 288.1003",
      "3: step 1 T 288.1002",
      "4: step 1 T 288.15",
      "0: mass 0.999999999995",
      "1: mass 1.000000000004",
      "2: mass 1.000000000001",
      "3: mass 0.999999999998",
      "4: mass 1.0000006",
      "0: h 5.25091",
      "1: h 5.25092",
      "2: h 5.25093",
      "3: h 5.25092",
      "4: h 5.25000",
      "0: p 280.15",
      "1: p 300.5",
      "2: p 320.25",
      "3: p 349.941",
      "4: p 349.96",
    ],
    [
      "step 1  said       4  0-3: step 1 T [288.1..288.11]",
      "step 1  OUTLIER    1  4: step 1 T 288.15",
      "step 1  said       4  0-3: mass [0.9999..1.0000001]",
      "step 1  OUTLIER    1  4: mass 1.0000006",
      "step 1  said       4  0-3: h [5.2509..5.251]",
      "step 1  OUTLIER    1  4: h 5.25000",
      "step 1  said       4  0-3: p [280.1..349.95]",
      "step 1  HIGH       1  4: p 349.96",
    ],
    patterns: [`p {..349.95}`],
    exit_code: 1,
  )
}

test "a low end stays as printed if it's that close to a LOW value" with scenarios {
  expect_output(
    "-n 4 -d 2 -b bounds",
    [
      "0: step 4 q 0.1234",
      "1: step 4 q 0.4567",
      "2: step 4 q 0.1231",
      "3: step 4 q 0.459",
    ],
    [
      "step 4  said       2  0-1: step 4 q [0.1234..0.457]",
      "step 4  LOW        1  2: step 4 q 0.1231",
      "step 4  fill       1  3: step 4 q 0.459",
    ],
    patterns: [`q {0.1232..1 fill 0.459}`],
    exit_code: 1,
  )
}

test "an end is compared by its digits, and may need more than a double has" with scenarios {
  expect_output(
    "-n 3 -d 2 -b bounds",
    [
      "0: a 0.5",
      "1: a 1.000000000000000111022",
      "2: a 1.000000000000000111023",
      "0: b 0.5",
      "1: b 1.099",
      "2: b 1.10000000000000009",
      "0: c 1.1E+308",
      "1: c 1.79764E+308",
      "2: c 1.79766E+308",
      "0: d 0.1",
      "1: d 0.100000000000000001",
      "2: d 0.102",
    ],
    [
      "step -  said       2  0-1: a [0.5..1.000000000000000111022]",
      "step -  HIGH       1  2: a 1.000000000000000111023",
      "step -  said       2  0-1: b [0.5..1.1]",
      "step -  HIGH       1  2: b 1.10000000000000009",
      "step -  said       2  0-1: c [1.1E+308..1.79764E+308]",
      "step -  HIGH       1  2: c 1.79766E+308",
      "step -  said       1  2: d 0.102",
      "step -  fill       2  0-1: d [0.1..0.101]",
    ],
    patterns: [`a {..1.0}`, `b {..1.0995}`, `c {..1.79765E+308}`, `d {fill 0.1}`],
    exit_code: 1,
  )
}

test "a shortened end may pass a value of its own kind" with scenarios {
  expect_output(
    "-n 3 -d 2",
    ["0: q 1.01 5", "1: q 1.02 5", "2: q 1.03 NaN"],
    ["step -  said       2  0-1: q [1.0..1.1] 5", "step -  INVALID    1  2: q 1.03 NaN"],
  )
}

test "a step, and equal numbers that are spelled differently, aren't shortened" with scenarios {
  expect_output(
    "-n 2 -d 1",
    ["0: step 06:00:30.125 dt 1.2500", "1: step 06:00:30.125 dt 0.125E+01"],
    ["step 6:00:30.125  said       2  0-1: step 06:00:30.125 dt 1.2500"],
  )
}

test "ranges are shortened in late and invalid lines, and when the input ends" with scenarios {
  with_tool(() => {
    tool = start_command("-n 5 -d 2")
    expect after(tool, "0: q 1.26 1\n1: q 1.34 1\n", 6s)[0]
      == "step -  said       2  0-1: q [1.2..1.4] 1"
    expect after(tool, "2: q 1.26 -1.#IND00\n3: q 1.34 -1.#IND00\n", 1s) == []
    tool.close_input()
    expect tool.wait_for_exit(1s) == 0
    expect tool.stdout().lines()[2] == "step -  LATE,INVALID    2  2-3: q [1.2..1.4] -1.#IND00"
  })
}

test "--digits takes a whole number from 1 to 17" with scenarios {
  with_tool(() => {
    for mistake in ["0", "18", "-1", "2.5", "4.0", "x", "''", ""] {
      result = run_command("-n 1 --digits {mistake}", input: "0: step 1 T 280.5\n")
      expect result.exit_code == 2 and result.stdout == "" and result.stderr.contains("digits")
    }

    expect run_command("-d {each(1, 17)}") == CommandResult {}
  })
}
