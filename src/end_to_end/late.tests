// How the values of lines that come late are judged.
import tasks
import server/scenarios { start_command, write_file }
import ../main { after, with_tool }

const sea: List<Text> = ["280", "281", "282", "283"]
const sea_and_land: List<Text> = sea + ["-999", "-999", "-999"]

// Each process says one value, in order. The first batch is on time, and each other one follows a
// pause that outlasts the wait. `output` is the LATE lines.
fn expect_late(batches: List<List<Text>>, output: [Str], pattern: Str? = none, exit_code: Int = 0) {
  with_tool(() => {
    write_file("bounds", pattern else "")
    bounds = if pattern is none { "" } else { "-b bounds" }
    tool = start_command("-n {batches.sum(batch => batch.size)} -w 1s {bounds}")
    var process = 0
    for batch in batches {
      _ = tasks.sleep(2s)
      for value in batch {
        tool.type_text("{process}: step 1 T {value}\n")
        process += 1
      }
    }

    tool.close_input()
    expect tool.wait_for_exit(1s) == exit_code
    expect tool.stdout().lines().filter(line => line.contains("LATE")) == output
  })
}

test "a straggler's wild value gets a line of its own" with scenarios {
  expect_late(
    [sea, ["280", "1e36"]],
    ["step 1  LATE       1  4: step 1 T 280", "step 1  LATE,OUTLIER    1  5: step 1 T 1e36"],
  )
}

test "a late outlier is over three spreads from the range that was written" with scenarios {
  expect_late([sea, ["274", "289"]], ["step 1  LATE       2  4-5: step 1 T [274..289]"])
  expect_late(
    [sea, ["273", "290"]],
    ["step 1  LATE,OUTLIER    1  4: step 1 T 273", "step 1  LATE,OUTLIER    1  5: step 1 T 290"],
  )
}

test "a late value doesn't widen the range for the next" with scenarios {
  expect_late(
    [sea, ["289"], ["294"]],
    ["step 1  LATE       1  4: step 1 T 289", "step 1  LATE,OUTLIER    1  5: step 1 T 294"],
  )
}

test "a larger late batch is judged by itself" with scenarios {
  expect_late(
    [sea, ["300", "301", "302", "303", "304"]],
    ["step 1  LATE       5  4-8: step 1 T [300..304]"],
  )
}

test "a late repeat is judged by the others' same repeat" with scenarios {
  with_tool(() => {
    tool = start_command("-n 4")
    expect after(tool, "0: r 90\n1: r 91\n2: r 92\n0: r 1\n1: r 2\n2: r 3\n", 6s).size == 3
    expect after(tool, "3: r 91\n3: r 91\n", 100ms)
      == ["step -  LATE       1  3: r 91", "step -  LATE,OUTLIER    1  3: r 91"]
  })
}

test "a late line can be both invalid and an outlier" with scenarios {
  with_tool(() => {
    tool = start_command("-n 4")
    expect after(tool, "0: q 1 1\n", 6s).size == 2
    expect after(tool, "1: q 1 1\n2: q 2 1\n3: q 900 NaN\n", 100ms) == [
      "step -  LATE       2  1-2: q [1..2] 1",
      "step -  LATE,INVALID,OUTLIER    1  3: q 900 NaN",
    ]
  })
}

test "fill values are no part of the range that judges late values" with scenarios {
  expect_late(
    [sea_and_land, ["289", "290"]],
    ["step 1  LATE       1  7: step 1 T 289", "step 1  LATE,OUTLIER    1  8: step 1 T 290"],
    pattern: `T {150..350 fill -999}`,
  )
}

test "late values are checked against the bounds" with scenarios {
  expect_late(
    [sea_and_land, ["-999", "351"]],
    ["step 1  LATE,fill    1  7: step 1 T -999", "step 1  LATE,HIGH    1  8: step 1 T 351"],
    pattern: `T {150..350 fill -999}`,
    exit_code: 1,
  )
}

test "a late patchy value is no outlier" with scenarios {
  expect_late(
    [sea_and_land, ["289", "340"]],
    ["step 1  LATE       2  7-8: step 1 T [289..340]"],
    pattern: `T {150..350 fill -999 patchy}`,
  )
}
