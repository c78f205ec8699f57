import ./wording { split }

fn step_of(text: Str) -> Step? { split(text, usual_step_words).step }

test "a step is the whole number after a step word" {
  expect step_of(
    each("step 12", "Step=0012, dt 3", "a NSTEP: 12.", "step12", "step #12/90", "step +012")
  ) == "12"
  expect step_of("{each("timestep", "time-step", "nstep", "istep")} 12") == "12"
  expect step_of("time-step 12 restarts from step 7") == "12"
  expect step_of("{each("time", "upper", "stepper time", "cells per rank,")} step 12") == "12"
  expect step_of("5 ms per step 30 in step 12") == "12"
  expect step_of("step 000") == "0"
  expect step_of("step -1") == "-1"
  expect step_of("step ****") == "****"
  expect step_of("step 99999999999999999999") == "99999999999999999999"
  expect step_of("step 2027-01-08_06:00:30: done") == "2027-01-08_06:00:30"
  expect step_of("step 2027-01-08T06:00") == "2027-01-08T06:00"
  expect step_of("step 12-5") == "12-5"
  expect step_of("step 2027-01-08_06:00:30.5") == "2027-01-08_06:00:30.5"
  expect step_of("step 2027/01/08  6:00 T=5") == "2027/01/08_6:00"
  expect step_of("step 2027-01-08{each(" 5", " 5: a", " :5", " ")}") == "2027-01-08"
  expect step_of("step 1,234,567, done") == "1234567"
  expect step_of("step 1234{each(",567", "/5678")}") == "1234"
  expect step_of("step 0,100") == "0"
  expect split("cycle 4 step 9", ["cycle"]).step == "4"
  expect split("cycle no. [4] step 9", ["cycle"]).step == "4"
  expect step_of("time step (60 s) in step [-3]") == "-3"
  expect step_of("step [***]") == "***"
}

test "a step word that gives a rate, a length of time or no number names no step" {
  expect step_of(
    each(
      "step",
      "step ",
      "step took 12",
      "steps 12",
      "substep 3",
      "sub-step 3",
      "time_step 30",
      "time step 0.5",
      "time step +0.5",
      "step NaN",
      "time step (60 s)",
      "time step (0.5)",
      "step [",
      "step no",
      "step node 3",
      "step numbers 3",
      "stepno 3",
      "step no-3",
      "ms/step: 12",
      "ms per step 12",
      "Per  Time\tStep 12",
      "MS_PER TIMESTEP 12",
    )
  ) is none
}

const rates = ["/", "/time ", " per ", " per time ", " per model ", " per model time "]

test "of all the words that may come before a step word, just the listed ones make a rate" {
  words = ["", "time ", "model ", "ocean "]
  for start in ["/", "/ ", "/s ", " per ", " upper ", " "] {
    for first in words {
      for second in words {
        lead = "{start}{first}{second}"
        for spelled in [lead, lead.upper_ascii(), lead.replace(" ", " \t")] {
          for word in usual_step_words {
            expect step_of("3 ms{spelled}{word} 12") == if rates.has(lead) { none } else { "12" }
          }
        }
      }
    }
  }
}

const overlapping = ["step", "STEP", "step_", "step-", "step1", "step_1", "step_count", "step 1 of"]

test "in any order, the step is that of the longest word that would name one alone" (
  choices: List<u8>,
) {
  words = choices.map(choice => Text(overlapping[Int(choice) % overlapping.size]))
  for rest in [
    "_2", "-3", "12", "_14", "_1 x", "_count=5", "_count", " 1 of 6", " 1 of x", "1", "_",
  ] {
    line = "a step{rest} T= 7"
    naming = words.filter(word => split(line, [word]).step is not none)
    alone = split(line, naming.sorted_by(word => word.size).last_items(1))
    together = split(line, words)
    expect together.step == alone.step
    expect together.wording() == alone.wording()
  }
}

test "steps are ordered as numbers" {
  rising: List<Step?> = [none, "-10", "-9", "-1", "0", "9", "10", "11", "999", "***", "1000"]
  for i, left in rising {
    for j, right in rising { expect (rank(left) < rank(right)) == (i < j) }
  }
}

test "stamps are ordered field by field" (left: (u8, u8, u8), right: (u8, u8, u8)) {
  mark = each("-", "_", ":", "T")
  for other in [right, (left.0, right.1, right.2), (left.0, left.1, right.2)] {
    stamps = [left, other].map(((first, second, third)) => "{first}{mark}{second}{mark}{third}")
    expect (rank(stamps[0]) < rank(stamps[1])) == (left < other)
  }
}

// The rest test reading and ordering steps together, as a model prints them.
type Format = count | with_commas | iso | wrf | spaced | padded | slashed | elapsed

fn Format.print(self, tick: Int) -> Text {
  (minute, hour, day) = ((tick % 60).zero_pad(2), tick / 60 % 24, tick / 1440)
  date = "{2027 + day / 336}-{(1 + day / 28 % 12).zero_pad(2)}-{(1 + day % 28).zero_pad(2)}"
  match self {
    :count => "{tick}"
    :with_commas => tick.with_commas()
    :iso => "{date}T{hour.zero_pad(2)}:{minute}"
    :wrf => "{date}_{hour.zero_pad(2)}:{minute}:00"
    :spaced => "{date} {hour.zero_pad(2)}:{minute}:00"
    :padded => "{date}{"{hour}".pad_start(3)}:{minute}"
    :slashed => "{date.replace("-", "/")} {hour}:{minute}"
    :elapsed => {
      quarter = ["", ".25", ".5", ".75"][tick % 4]
      "{tick / 14_400}:{(tick / 240 % 60).zero_pad(2)}:{(tick / 4 % 60).zero_pad(2)}{quarter}"
    }
  }
}

fn named(printed: Str) -> Step? { step_of("step {printed}") }

test "in each format, a later step is another one, and comes after" (tick: u32, gap: u16) {
  for format in Format.all {
    for later in [Int(tick) + 1, Int(tick) + 1 + gap] {
      expect rank(named(format.print(tick))) < rank(named(format.print(later)))
    }
  }
}

test "in each format, a step is one word, and the values after it aren't part of it" (tick: u32) {
  for format in Format.all {
    printed = format.print(tick)
    expect named(printed)?.words().count() == 1
    for rest in [
      " 5", " 281.5", "-0.5", ", 281", ",28", ",2815", ",281.5", ",281ms", "/90", ": 5", ".",
    ] {
      expect named("{printed}{rest}") == named(printed)
    }
  }
}

test "in each format, a step is the same however it's introduced" (tick: u32, format: Format) {
  printed = format.print(tick)
  for word in ["", " number", "  NUMBER", " no.", "\tNo"] {
    for marks in ["", " ", "=", ": #"] {
      for (open, close) in [("", ""), ("(", ")"), ("[", "]"), ("( ", " )"), ("[#", " / 90]")] {
        line = "step{word}{marks}{open}{printed}{close} T=5"
        expect step_of(line) == named(printed)
        expect step_of("ms per {line}") is none
      }
    }
  }
}

test "in each format, a bracket that holds more than the step names none" (
  tick: u32,
  format: Format,
) {
  for (open, close) in [
    ("(", " s)"),
    ("(", "]"),
    ("[", ")"),
    ("[", ""),
    ("[", ", 4]"),
    ("((", "))"),
  ] {
    expect named("{open}{format.print(tick)}{close}") is none
  }
}
