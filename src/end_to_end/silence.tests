// Who is named silent, and when.
import server/scenarios { start_command }
import ../main { after, expect_output, with_tool }

test "silent processes are named once in a step, and again when they change" with scenarios {
  expect_output(
    "-n 4",
    ["0: step 1", "1: step 1", "2: step 1", "0: a", "1: a", "2: a", "0: b", "2: b"],
    [
      "step 1  said       3  0-2: step 1",
      "step 1  SILENT     0  3: 1 process",
      "step 1  said       3  0-2: a",
      "step 1  said       2  0,2: b",
      "step 1  SILENT     0  1,3: 2 processes",
    ],
  )
}

test "a straggler's lines in an earlier step don't get it named again" with scenarios {
  expect_output(
    "-n 3",
    ["0: step 2", "1: step 2", "2: step 1 retry", "0: a", "1: a"],
    [
      "step 2  said       2  0-1: step 2",
      "step 2  SILENT     0  2: 1 process",
      "step 1  said       1  2: step 1 retry",
      "step 2  said       2  0-1: a",
    ],
  )
}

test "a process that catches up and then hangs is named again" with scenarios {
  with_tool(() => {
    tool = start_command("-n 3")
    expect after(tool, "0: read\n1: read\n", 6s)
      == ["step -  said       2  0-1: read", "step -  SILENT     0  2: 1 process"]
    expect after(tool, "2: read\n0: solved\n1: solved\n2: solved\n", 1s)
      == ["step -  LATE       1  2: read", "step -  said       3  0-2: solved"]
    expect after(tool, "0: saved\n1: saved\n", 6s)
      == ["step -  said       2  0-1: saved", "step -  SILENT     0  2: 1 process"]
  })
}

test "a rare message only shows up those that haven't reached its step" with scenarios {
  expect_output(
    "",
    ["0: step 1", "1: step 1", "2: step 1", "0: saving", "2: step 2 begins"],
    [
      "step 1  said       3  0-2: step 1",
      "step 1  said       1  0: saving",
      "step 2  said       1  2: step 2 begins",
      "step 2  SILENT     0  0-1: 2 processes",
    ],
  )
}

test "a rare message and a routine one in the same step show up different processes"
    with scenarios {
  expect_output(
    "",
    [
      "0: step 1",
      "1: step 1",
      "2: step 1",
      "3: step 1",
      "4: step 1",
      "0: saving",
      "1: step 2",
      "2: step 2",
      "3: step 2",
      "4: step 2 retry",
    ],
    [
      "step 1  said       5  0-4: step 1",
      "step 1  said       1  0: saving",
      "step 2  said       3  1-3: step 2",
      "step 2  SILENT     0  0,4: 2 processes",
      "step 2  said       1  4: step 2 retry",
      "step 2  SILENT     0  0: 1 process",
    ],
  )
}

test "most processes can be silent for a message that most have said before" with scenarios {
  expect_output(
    "",
    [
      "0: step 1", "1: step 1", "2: step 1", "0: ok", "1: ok", "2: ok", "0: step 2", "1: step 2",
      "2: step 2", "1: ok",
    ],
    [
      "step 1  said       3  0-2: step 1",
      "step 1  said       3  0-2: ok",
      "step 2  said       3  0-2: step 2",
      "step 2  said       1  1: ok",
      "step 2  SILENT     0  0,2: 2 processes",
    ],
  )
}

test "with no count, the job ends at the highest process that has spoken" with scenarios {
  expect_output(
    "",
    ["2147483647: hello"],
    [
      "step -  said       1  2147483647: hello",
      "step -  SILENT     0  0-2147483646: 2,147,483,647 processes",
    ],
  )
}

test "what process 0 said before the others were heard isn't expected of them" with scenarios {
  with_tool(() => {
    tool = start_command("")
    expect after(tool, "0: reading file 1\n", 6s) == ["step -  said       1  0: reading file 1"]
    expect after(tool, "0: up\n1: up\n2: up\n0: reading file 2\n", 6s)
      == ["step -  said       3  0-2: up", "step -  said       1  0: reading file 2"]
  })
}

test "a solver that converges sooner isn't silent, but one that hangs is" with scenarios {
  expect_output(
    "-n 3",
    [
      "0: step 1 residual 0.9",
      "1: step 1 residual 0.8",
      "2: step 1 residual 0.7",
      "0: step 1 residual 0.5",
      "1: step 1 residual 0.4",
      "0: step 1 residual 0.1",
      "0: step 2 residual 0.9",
      "2: step 2 residual 0.8",
    ],
    [
      "step 1  said       3  0-2: step 1 residual [0.7..0.9]",
      "step 1  said       2  0-1: step 1 residual [0.4..0.5]",
      "step 1  said       1  0: step 1 residual 0.1",
      "step 1  SILENT     0  1: 1 process",
      "step 2  said       2  0,2: step 2 residual [0.8..0.9]",
      "step 2  SILENT     0  1: 1 process",
    ],
  )
}

test "a solver still converged sooner if all its repeats were written long ago" with scenarios {
  (step, next) = each(("1", "2"), ("2027-01-08", "2027-01-09"))
  with_tool(() => {
    tool = start_command("-n 3")
    expect after(tool, "0: step {step} r\n1: step {step} r\n2: step {step} r\n", 6s).size == 1
    expect after(tool, "0: step {step} r\n1: step {next}\n", 6s)[1]
      == "step {step}  SILENT     0  2: 1 process"
  })
}

test "a process that has announced a later step is only named at the next message that it misses"
    with scenarios {
  expect_output(
    "-n 2",
    [
      "0: next output at step 100",
      "1: next output at step 100",
      "0: step 3 residual 0.9",
      "1: step 3 residual 0.9",
      "0: step 3 residual 0.5",
      "0: solved",
    ],
    [
      "step 100  said       2  0-1: next output at step 100",
      "step 3  said       2  0-1: step 3 residual 0.9",
      "step 3  said       1  0: step 3 residual 0.5",
      "step 3  said       1  0: solved",
      "step 3  SILENT     0  1: 1 process",
    ],
  )
}

test "a process that skips a message is silent for it, though it goes on" with scenarios {
  expect_output(
    "-n 3",
    [
      "0: step 1 residual 0.9",
      "1: step 1 residual 0.8",
      "0: step 1 residual 0.5",
      "0: step 2 go",
      "1: step 2 go",
      "2: step 2 go",
    ],
    [
      "step 1  said       2  0-1: step 1 residual [0.8..0.9]",
      "step 1  SILENT     0  2: 1 process",
      "step 1  said       1  0: step 1 residual 0.5",
      "step 2  said       3  0-2: step 2 go",
    ],
  )
}

test "silent processes are named by machine" with scenarios {
  expect_output(
    "-m hosts",
    ["0: up", "1: up", "7: up", "9: up", "11: up"],
    [
      "step -  said       5  0-1,7,9,11: up",
      "step -  SILENT     0  3-5,12-14: 6 processes, all of b, e",
      "step -  SILENT     0  6,8: 2 processes of 3 on c",
      "step -  SILENT     0  2,10: 2 processes, one each on a, d",
    ],
  )
}

test "one silent process is named with its machine" with scenarios {
  expect_output(
    "-m hosts",
    [[0, 1, 2, 3, 5, 6, 7, 8, 9, 10, 11, 12, 13, 14].map(process => "{process}: up").join("\n")],
    ["step -  said      14  0-3,5-14: up", "step -  SILENT     0  4: 1 process on b"],
  )
}
