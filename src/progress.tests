// Tests reading and ordering steps together, as a model prints them.
type Format = count | with_commas | iso | wrf | spaced | padded | slashed | elapsed

fn Format.print(self, tick: Int) -> Text {
  (minute, hour, day) = ((tick % 60).zero_pad(2), tick / 60 % 24, tick / 1440)
  date = "{2027 + day / 336}-{(1 + day / 28 % 12).zero_pad(2)}-{(1 + day % 28).zero_pad(2)}"
  match self {
    :count => "{tick}"
    :with_commas => tick.with_commas()
    :iso => "{date}T{hour.zero_pad(2)}:{minute}"
    :wrf => "{date}_{hour.zero_pad(2)}:{minute}:00"
    :spaced => "{date} {hour.zero_pad(2)}:{minute}:00"
    :padded => "{date}{"{hour}".pad_start(3)}:{minute}"
    :slashed => "{date.replace("-", "/")} {hour}:{minute}"
    :elapsed => {
      quarter = ["", ".25", ".5", ".75"][tick % 4]
      "{tick / 14_400}:{(tick / 240 % 60).zero_pad(2)}:{(tick / 4 % 60).zero_pad(2)}{quarter}"
    }
  }
}

fn named(printed: Str) -> Step? {
  wording.split("step {printed}", wording.usual_step_words).step
}

test "in each format, a later step is another one, and comes after" (tick: u32, gap: u16) {
  for format in Format.all {
    for later in [Int(tick) + 1, Int(tick) + 1 + gap] {
      expect rank(named(format.print(tick))) < rank(named(format.print(later)))
    }
  }
}

test "in each format, a step is one word, and the values after it aren't part of it" (tick: u32) {
  for format in Format.all {
    printed = format.print(tick)
    expect named(printed)?.words().count() == 1
    for rest in [
      " 5", " 281.5", "-0.5", ", 281", ",28", ",2815", ",281.5", ",281ms", "/90", ": 5", ".",
    ] {
      expect named("{printed}{rest}") == named(printed)
    }
  }
}

test "in each format, a step is the same however it's introduced" (tick: u32, format: Format) {
  printed = format.print(tick)
  for word in ["", " number", "  NUMBER", " no.", "\tNo"] {
    for marks in ["", " ", "=", ": #"] {
      for (open, close) in [("", ""), ("(", ")"), ("[", "]"), ("( ", " )"), ("[#", " / 90]")] {
        line = "step{word}{marks}{open}{printed}{close} T=5"
        expect wording.split(line, wording.usual_step_words).step == named(printed)
        expect wording.split("ms per {line}", wording.usual_step_words).step is none
      }
    }
  }
}

test "in each format, a bracket that holds more than the step names none" (
  tick: u32,
  format: Format,
) {
  for (open, close) in [
    ("(", " s)"),
    ("(", "]"),
    ("[", ")"),
    ("[", ""),
    ("[", ", 4]"),
    ("((", "))"),
  ] {
    expect named("{open}{format.print(tick)}{close}") is none
  }
}
