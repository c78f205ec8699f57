// Follows which model step each process is in.
import ./processes { Process, ProcessCount, ProcessSet }
import ./wording { Step }

// They differ after a line that names an earlier step, as in "wrote step 10".
data Place { current: Step?, furthest: Step? }

pub type Progress {
  places: Map<Process, Place> = Map(),
  pub readonly count_seen: ProcessCount = 0,  // This is one more than the highest process number.
  last_answer: (Step?, ProcessSet)? = none,   // Thousands of rare messages may ask about one step.
}
  claim every process, _ in @places { process < @count_seen }
  claim @count_seen == 0 or any process, _ in @places { process + 1 == @count_seen }
  claim every _, place in @places { not is_before(place.furthest, place.current) }
  // The saved answer is never out of date.
  claim if @last_answer is some((step, answer)) {
    every process: Process { answer.lists(process) == @has_reached(process, step) }
  }

pub fn Progress.new() -> Progress {
  claim result.count_seen == 0

  Progress {}
}

pub spec fn Progress.step_of(self, process: Process) -> Step? { @places.get(process)?.current }

pub spec fn Progress.has_reached(self, process: Process, step: Step?) -> Bool {
  @places.get(process) is some(place) and not is_before(place.furthest, step)
}

// A process is in the step that it named last, and has reached all up to the furthest that it
// named.
pub spec fn Progress.has_heard(self, before: Progress, process: Process, named: Step?) -> Bool {
  @count_seen == max(before.count_seen, process + 1) and every other: Process {
    @step_of(other)
        == (if other == process and named is not none { named } else { before.step_of(other) })
      and every step: Step? {
        @has_reached(other, step)
          == (before.has_reached(other, step) or (other == process and not is_before(named, step)))
      }
  }
}

// Records that the process printed a line, and returns the step that the line is in.
pub fn Progress.hear(edit self, process: Process, named: Step?) -> Step? {
  claim result == (named else (old self).step_of(process))
  claim @step_of(process) == result
  claim every other: Process {
    other == process or @step_of(other) == (old self).step_of(other)
  }

  claim @has_heard(old self, process, named)

  if not @places.has(process) {
    @places[process] = Place { current: none, furthest: none }
    @count_seen = max(@count_seen, process + 1)
    @last_answer = none
  }

  edit place = @places[process]
  if named is not none { place.current = named }
  if is_before(place.furthest, named) {
    place.furthest = named
    @last_answer = none
  }

  place.current
}

// Returns the processes that have got as far as this step. With none, that's all who have spoken.
pub fn Progress.reached(edit self, step: Step?) -> ProcessSet {
  claim every process: Process { result.lists(process) == @has_reached(process, step) }
  claim identical(@places, old @places), @count_seen == old @count_seen

  if @last_answer is some((asked, answer)) and asked == step { return answer }

  answer = ProcessSet.of(@places.filter_map((process, place) => if is_before(place.furthest, step) {
    none
  } else {
    process
  }))

  @last_answer = (step, answer)
  answer
}

fn is_before(step: Step?, other: Step?) -> Bool {
  later = other else return false
  earlier = step else return true
  match (earlier.starts_with("-"), later.starts_with("-")) {
    // Fortran prints stars once the step has passed every number of that width.
    (false, false) => (earlier.size, earlier.starts_with("*"), earlier[..])
      < (later.size, later.starts_with("*"), later[..])
    (true, true) => (later.size, later[..]) < (earlier.size, earlier[..])
    (is_negative, _) => is_negative
  }
}

test "steps are ordered as numbers" {
  rising: List<Step?> = [none, "-10", "-9", "-1", "0", "9", "10", "11", "999", "***", "1000"]
  for i, left in rising {
    for j, right in rising { expect is_before(left, right) == (i < j) }
  }
}

test "stamps are ordered field by field" (left: (u8, u8, u8), right: (u8, u8, u8)) {
  mark = each("-", "_", ":", "T")
  for other in [right, (left.0, right.1, right.2), (left.0, left.1, right.2)] {
    stamps = [left, other].map(((first, second, third)) => "{first}{mark}{second}{mark}{third}")
    expect is_before(stamps[0], stamps[1]) == (left < other)
  }
}

test "a process that names an earlier step has still reached the later one" {
  var progress = Progress.new()
  expect progress.hear(3, none) is none
  expect progress.reached("9").is_empty()
  expect progress.hear(3, "10") == "10"
  expect progress.hear(3, "2") == "2"
  expect progress.hear(3, none) == "2"
  expect progress.reached("9").has(3)
}
