// Which step a line is in, and which of two steps is later.
import server/scenarios { run_command }
import ../main { expect_output, with_tool }

test "a line with no step is in the one that its process named last" with scenarios {
  expect_output(
    "",
    [
      "0: step 1", "0: dt 5", "0: step 2", "0: dt 7", "1: step 1", "1: dt 6", "1: step 2",
      "1: dt 7",
    ],
    [
      "step 1  said       2  0-1: step 1",
      "step 1  said       2  0-1: dt [5..6]",
      "step 2  said       2  0-1: step 2",
      "step 2  said       2  0-1: dt 7",
    ],
  )
}

test "steps that are printed with a plus sign stay apart" with scenarios {
  expect_output(
    "-n 2",
    ["0: step +12", "0: step +13", "1: step +13", "1: step +12"],
    ["step 12  said       2  0-1: step +12", "step 13  said       2  0-1: step +13"],
  )
}

test "steps that only differ after a comma, a space, a slash or a point stay apart" with scenarios {
  (first, second) = each(
    ("1,000", "1,001"),
    ("2027-01-08 06:00", "2027-01-08 07:00"),
    ("2027/01/08", "2027/01/09"),
    ("06:00:30.25", "06:00:30.50"),
  )
  with_tool(() => {
    lines = run_command("", input: "0: step {first}\n1: step {second}\n").stdout.lines()
    expect lines.filter_map(line => line.cut_text("said       1  ").1)
      == ["0: step {first}", "1: step {second}"]
  })
}

test "steps in brackets stay apart" with scenarios {
  expect_output(
    "-n 2",
    [
      "0: step [3] T=1",
      "1: step [4] T=3",
      "0: step [4] T=2",
    ],
    [
      "step 3  said       1  0: step [3] T=1",
      "step 3  SILENT     0  1: 1 process",
      "step 4  said       2  0-1: step [4] T=[2..3]",
    ],
  )
}

test "a step may follow a bracket or a word for its number, unless it's a rate" with scenarios {
  expect_output(
    "-n 1",
    [
      "0: time step (60 s)",
      "0: step(12) go",
      "0: Step Number: 13 go",
      "0: ms/step (40)",
      "0: timestep no. 14 go",
      "0: cost per step number 7",
      "0: step [15/90] go",
      "0: nstep = ( 016 ) go",
      "0: step [17) go",
    ],
    [
      "step -  said       1  0: time step (60 s)",
      "step 12  said       1  0: step(12) go",
      "step 13  said       1  0: Step Number: 13 go",
      "step 13  said       1  0: ms/step (40)",
      "step 14  said       1  0: timestep no. 14 go",
      "step 14  said       1  0: cost per step number 7",
      "step 15  said       1  0: step [15/90] go",
      "step 16  said       1  0: nstep = ( 016 ) go",
      "step 16  said       1  0: step [17) go",
    ],
  )
}

test "a time per step doesn't bring processes in different steps together" with scenarios {
  rate = each("MS PER STEP 12", "per step 12", "ms (per step 12)", "ms per time step 12")
  expect_output(
    "-n 2",
    ["0: step 1", "1: step 1", "0: {rate}", "0: step 2", "1: step 2", "1: {rate}"],
    [
      "step 1  said       2  0-1: step 1",
      "step 1  said       1  0: {rate}",
      "step 1  SILENT     0  1: 1 process",
      "step 2  said       2  0-1: step 2",
      "step 2  said       1  1: {rate}",
      "step 2  SILENT     0  0: 1 process",
    ],
  )
}

test "a time per time step or per model step names no step" with scenarios {
  expect_output(
    "-n 2",
    [
      "0: step 1",
      "1: step 1",
      "0: ms/time step: 12",
      "1: ms/time step: 13",
      "0: ms per model step: 40",
      "1: ms per model step: 41",
      "0: s per model time step 7",
      "1: s per model time step 7",
      "0: T= 280",
      "1: T= 290",
      "0: u= 3 m/s step 2",
      "1: u= 4 m/s step 2",
    ],
    [
      "step 1  said       2  0-1: step 1",
      "step 1  said       2  0-1: ms/time step: [12..13]",
      "step 1  said       2  0-1: ms per model step: [40..41]",
      "step 1  said       2  0-1: s per model time step 7",
      "step 1  said       2  0-1: T= [280..290]",
      "step 2  said       2  0-1: u= [3..4] m/s step 2",
    ],
  )
}

test "a step may be a count with commas, a date or stars" with scenarios {
  expect_output(
    "-n 1",
    [
      "0: step 1,000 go",
      "0: step 1,001 go",
      "0: step 2027-01-08 06:00 go",
      "0: wrote restart",
      "0: step 2027/01/09 go",
      "0: step (12.) go",
      "0: step *** go",
    ],
    [
      "step 1000  said       1  0: step 1,000 go",
      "step 1001  said       1  0: step 1,001 go",
      "step 2027-01-08_06:00  said       1  0: step 2027-01-08 06:00 go",
      "step 2027-01-08_06:00  said       1  0: wrote restart",
      "step 2027/01/09  said       1  0: step 2027/01/09 go",
      "step 12  said       1  0: step (12.) go",
      "step ***  INVALID    1  0: step *** go",
    ],
  )
}

test "a negative number that touches the step isn't part of it" with scenarios {
  expect_output(
    "-n 2",
    [
      "0: step    12-0.50000E+01",
      "1: step    12 0.40000E+01",
      "1: step    13-0.30000E+01",
      "0: step    13-0.20000E+01",
    ],
    [
      "step 12  said       2  0-1: step 12 [-0.50000E+01..0.40000E+01]",
      "step 13  said       2  0-1: step 13 [-0.30000E+01..-0.20000E+01]",
    ],
  )
}

test "the step word can be chosen" with scenarios {
  expect_output(
    "--step-word cycle",
    ["0: cycle 1 step 5", "1: cycle 1 step 6"],
    ["step 1  said       2  0-1: cycle 1 step [5..6]"],
  )
}

test "a step word counts even if another is its start" with scenarios {
  expect_output(
    each("-n 2 -s step -s step_", "-n 2 -s step_ -s step"),
    [
      "0: step_1 T= 280",
      "1: step_2 T= 290",
      "0: step 3 go",
      "1: step 3 go",
    ],
    [
      "step 1  said       1  0: step_1 T= 280",
      "step 1  SILENT     0  1: 1 process",
      "step 2  said       1  1: step_2 T= 290",
      "step 2  SILENT     0  0: 1 process",
      "step 3  said       2  0-1: step 3 go",
    ],
  )
}

test "a step that has overflowed its field comes after those that fit" with scenarios {
  expect_output(
    "",
    ["0: step 999", "1: step 999", "2: step 999", "0: step *** begins"],
    [
      "step 999  said       3  0-2: step 999",
      "step ***  INVALID    1  0: step *** begins",
      "step ***  SILENT     0  1-2: 2 processes",
    ],
  )
}

test "a later stamp comes after an earlier one that's longer" with scenarios {
  expect_output(
    "",
    ["0: step 1_23:00", "1: step 1_23:00", "2: step 1_23:00", "0: step 2_0:00 begins"],
    [
      "step 1_23:00  said       3  0-2: step 1_23:00",
      "step 2_0:00  said       1  0: step 2_0:00 begins",
      "step 2_0:00  SILENT     0  1-2: 2 processes",
    ],
  )
}
