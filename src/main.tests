// These tests run the real main on a simulated machine. They try the command as a whole: its
// options, input, wait and ending. The files in end_to_end/ each try one subject, with the helpers
// here.
import tasks
import server/scenarios { CommandResult, HostProcess, run_command, start_command, write_file }

pub fn with_tool(scene: fn()) {
  scenarios.run(
    main,
    autostart: false,
    files: [("log", "0: hello\n1: hello"), ("hosts", "a:3\nb:3\nc:3\nd:3\ne:3\n")],
    scene,
  )
}

// `patterns` are the lines of the file `bounds`.
pub fn expect_output(
  arguments: Str,
  input: [Str],
  output: [Str],
  patterns: [Str] = [],
  exit_code: u8 = 0,
  stderr: Str = "",
) {
  with_tool(() => {
    write_file("bounds", patterns.join("\n"))
    expect run_command(arguments, input: input.join("\n"))
      == CommandResult { stdout: output.map(line => "{line}\n").join(""), exit_code, stderr }
  })
}

// Types the input, lets the time pass, and returns the lines that were written meanwhile.
pub fn after(tool: HostProcess, input: Str, time: Duration) -> List<Text> {
  before = tool.stdout().size
  tool.type_text(input)
  _ = tasks.sleep(time)
  tool.stdout()[before..].lines().map(line => Text(line))
}

test "each message is written once, with its ranges, outliers and invalid values" with scenarios {
  expect_output(
    "",
    [
      "2: step    1 T=  281.5 K",
      "0: step 1 T= 280.0 K",
      "srun: a warning",
      "4: step 1 T=   NaN K",
      "1: step 1 T=9999.0 K",
      "3: step 1 T= 283.0 K",
    ],
    [
      "step 1  said       3  0,2-3: step 1 T= [280.0..283.0] K",
      "step 1  OUTLIER    1  1: step 1 T= 9999.0 K",
      "step 1  INVALID    1  4: step 1 T= NaN K",
      "step -  other      1  -: srun: a warning",
    ],
  )
}

test "a repeated message is matched with the others' same repeat" with scenarios {
  expect_output(
    "",
    ["0: error 9", "0: error 1", "1: error 8", "1: error 2"],
    ["step -  said       2  0-1: error [8..9]", "step -  said       2  0-1: error [1..2]"],
  )
}

test "a crowd of like outliers shares a line, and one beyond them has its own" with scenarios {
  times = List.filled_by(20, at => 10 + at % 3) + List.filled_by(9, at => 900 + at) + [50_000]
  expect_output(
    "-n 30",
    [List.filled_by(30, process => "{process}: step 3 took {times[process]} ms").join("\n")],
    [
      "step 3  said      20  0-19: step 3 took [10..12] ms",
      "step 3  OUTLIER    9  20-28: step 3 took [900..908] ms",
      "step 3  OUTLIER    1  29: step 3 took 50000 ms",
    ],
  )
}

test "a file or no input is read, and a mistake in the command line is refused" with scenarios {
  with_tool(() => {
    expect run_command("log") == CommandResult { stdout: "step -  said       2  0-1: hello\n" }
    expect run_command("") == CommandResult {}
    expect run_command("x")
      == CommandResult { exit_code: 2, stderr: "chorus: \"x\": no such file or folder\n" }
    for mistake in ["--step-word ''", "-n 0", "-n 2147483649", "--wait=-1s"] {
      expect run_command(mistake).exit_code == 2
    }

    expect run_command("--help").stdout.contains("usage")
  })
}

test "a file may mix labels, and a time or a process beyond the job is no label" with scenarios {
  with_tool(() => {
    input = [
      "[0] step 2 cfl 0.41",
      "17:05 queue drained",
      "[1,1]<stdout>:step 2 cfl 0.42",
      "[3] step 2 cfl 0.44",
      "[1,2]<stderr>:step 2 cfl 0.43",
    ]
    output = [
      "step 2  said       3  0-2: step 2 cfl [0.41..0.43]\n",
      "step -  other      1  -: 17:05 queue drained\n",
      "step -  other      1  -: [3] step 2 cfl 0.44\n",
    ]
    write_file("job.txt", input.join("\n"))
    expect run_command("-n 3 job.txt") == CommandResult { stdout: output.join("") }
  })
}

test "a host file has to be well formed, and agree with the count" with scenarios {
  with_tool(() => {
    expect run_command("-m hosts -n 15") == CommandResult {}
    expect run_command("-m hosts -n 16") == CommandResult {
      exit_code: 2,
      stderr: "chorus: --machines has 15 processes, but --processes is 16\n",
    }

    expect run_command("-m log") == CommandResult {
      exit_code: 2,
      stderr: "chorus: --machines: line 1 should be NAME, NAME:COUNT or NAME slots=COUNT\n",
    }
  })
}

test "a host file may have comments and slots, and has to agree with the count" with scenarios {
  with_tool(() => {
    write_file("hosts", "# the job\na:2\nb slots=2\nc:3\nd:2\n")
    input = "7: step 1 T= 283\n0: step 1 T= 280\n4: step 1 T= 282\n1: step 1 T= 281\n"
    output = [
      "step 1  said       4  0-1,4,7: step 1 T= [280..283]\n",
      "step 1  SILENT     0  2-3: 2 processes, all of b\n",
      "step 1  SILENT     0  5-6: 2 processes of 3 on c\n",
      "step 1  SILENT     0  8: 1 process on d\n",
    ]
    expect run_command("-m hosts", input: input) == CommandResult { stdout: output.join("") }
    expect run_command("-m hosts -n 8", input: "0: step 1\n") == CommandResult {
      exit_code: 2,
      stderr: "chorus: --machines has 9 processes, but --processes is 8\n",
    }
  })
}

test "a message is written as soon as everyone has said it" with scenarios {
  with_tool(() => {
    tool = start_command("-n 2")
    expect after(tool, "0: step 1\n1: st", 1s) == []
    expect after(tool, "ep 1\n", 100ms) == ["step 1  said       2  0-1: step 1"]
    expect after(tool, "2: step 1\n", 100ms) == ["step -  other      1  -: 2: step 1"]
  })
}

test "the wait runs from a message's first line, and a straggler's line is late" with scenarios {
  with_tool(() => {
    tool = start_command("-n 3 --wait 10s")
    expect after(tool, "0: step 1 t=5\n", 6s) == []
    expect after(tool, "1: step 1 t=6\n", 3900ms) == []
    expect after(tool, "", 200ms)
      == ["step 1  said       2  0-1: step 1 t=[5..6]", "step 1  SILENT     0  2: 1 process"]
    expect after(tool, "2: step 1 t=NaN\n", 100ms) == ["step 1  LATE,INVALID    1  2: step 1 t=NaN"]
    tool.close_input()
    expect tool.wait_for_exit(1s) == 0
  })
}

test "the wait is five seconds, however long the input was quiet before" with scenarios {
  with_tool(() => {
    tool = start_command("")
    expect after(tool, "", 1m) == []
    expect after(tool, "0: up\n", 4900ms) == []
    expect after(tool, "", 200ms) == ["step -  said       1  0: up"]
  })
}

test "a reader that goes away ends the tool with 141" with scenarios {
  with_tool(() => {
    tool = start_command("log")
    tool.close_output()
    expect tool.wait_for_exit(1m) == 141
  })
}

test "a signal ends the wait, and loses no line that was read" with scenarios {
  with_tool(() => {
    tool = start_command("-n 2 --wait 1h")
    expect after(tool, "0: step 1\n0: cut sh", 1s) == []
    number = each(1, 2, 15)
    tool.signal(match number {
      1 => :hup
      2 => :int
      else => :term
    })

    expect tool.wait_for_exit(1s) == 128 + number
    expect tool.stdout().lines() == [
      "step 1  said       1  0: step 1",
      "step 1  SILENT     0  1: 1 process",
      "step 1  said       1  0: cut sh",
    ]
  })
}

const fragments: List<Text> = [
  "\n0: ", "\n1: ", "\n2: ", "\n[3] ", "\n", "step ", " ", "\r", "1", "0", "-", ".", "e", "D+9999",
  "e-999", "e308",
  "1.0+105", "***", "NaN", "x", ":",
]

test "the counts add up to the input's lines, whatever they hold" (choices: List<u8>)
    with scenarios {
  var input = List<u8>()
  for choice in choices {
    if choice < 240 {
      input.extend(fragments[Int(choice) % fragments.size])
    } else {
      input.push(choice)
    }
  }

  input.push('\n')
  with_tool(() => {
    result = run_command("", input: input)
    expect result.exit_code == 0
    var total = 0
    for line in result.stdout.lines() {
      total += line.words().get(3)?.to_int() else panic("no count in {line}")
    }

    expect total == input.count(byte => byte == '\n')
  })
}

test "a lone line comes out as it was printed, apart from its spaces" (choices: List<u8>)
    with scenarios {
  in_line = fragments.filter(fragment => not fragment.contains("\n"))
  text = choices.map(choice => in_line[Int(choice) % in_line.size]).join("")
  with_tool(() => {
    shown = run_command("", input: "0: {text}\n").stdout.cut_text("  0:").1 else panic("no list")
    expect shown.words().list().join("") == text.words().list().join("")
  })
}
