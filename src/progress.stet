// Follows which model step each process is in.
import ./processes { Process, ProcessCount, ProcessSet }
import ./steps { Rank, Step, rank }

// They differ after a line that names an earlier step, as in "wrote step 10".
data Place { current: Step?, furthest: Rank }
type Places = Map<Process, Place>

// A process has reached a step once it has named that one or a later one, and has passed it once it
// has named a later one.
type Reach = reached | passed

// For some steps, all the processes that have got that far.
type Answers = Map<Step?, ProcessSet>

pub type Progress {
  places: Places = Map(),
  pub readonly count_seen: ProcessCount = 0,  // This is one more than the highest process number.
  reached_answers: Answers = Map(),           // Thousands of rare messages may ask about one step.
  passed_answers: Answers = Map(),            // So may the repeats of several steps, in turns.
}
  claim every process, _ in @places { process < @count_seen }
  claim @count_seen == 0 or any process, _ in @places { process + 1 == @count_seen }
  claim every _, place in @places { rank(place.current) <= place.furthest }
  // A saved answer is never out of date.
  claim are_current(@reached_answers, @places, :reached)
  claim are_current(@passed_answers, @places, :passed)

spec fn is_answer(answer: ProcessSet, places: Places, reach: Reach, step: Step?) -> Bool {
  every process: Process {
    answer.lists(process)
      == (places.get(process) is some(place) and match reach {
        :reached => rank(step) <= place.furthest
        :passed => rank(step) < place.furthest
      })
  }
}

spec fn are_current(answers: Answers, places: Places, reach: Reach) -> Bool {
  every step, answer in answers { is_answer(answer, places, reach, step) }
}

pub fn Progress.new() -> Progress {
  claim result.count_seen == 0

  Progress {}
}

pub spec fn Progress.step_of(self, process: Process) -> Step? { @places.get(process)?.current }

pub spec fn Progress.has_reached(self, process: Process, step: Step?) -> Bool {
  @places.get(process) is some(place) and rank(step) <= place.furthest
}

pub spec fn Progress.has_passed(self, process: Process, step: Step?) -> Bool {
  @places.get(process) is some(place) and rank(step) < place.furthest
}

// A process is in the step that it named last, and has reached all up to the furthest that it
// named.
pub spec fn Progress.has_heard(self, before: Progress, process: Process, named: Step?) -> Bool {
  @count_seen == max(before.count_seen, process + 1) and every other: Process {
    @step_of(other)
        == (if other == process and named is not none { named } else { before.step_of(other) })
      and every step: Step? {
        @has_reached(other, step)
            == (before.has_reached(other, step) or (other == process and rank(step) <= rank(named)))
          and @has_passed(other, step)
            == (before.has_passed(other, step) or (other == process and rank(step) < rank(named)))
      }
  }
}

// The saved answers may differ.
pub spec fn Progress.is_same_as(self, other: Progress) -> Bool {
  @count_seen == other.count_seen and every process: Process {
    @step_of(process) == other.step_of(process) and every step: Step? {
      @has_reached(process, step) == other.has_reached(process, step)
        and @has_passed(process, step) == other.has_passed(process, step)
    }
  }
}

// Records that the process printed a line, and returns the step that the line is in.
pub fn Progress.hear(edit self, process: Process, named: Step?) -> Step? {
  claim result == (named else (old self).step_of(process))
  claim @step_of(process) == result
  claim @has_heard(old self, process, named)

  if not @places.has(process) {
    @places[process] = Place { current: none, furthest: rank(none) }
    @count_seen = max(@count_seen, process + 1)
    @reached_answers.clear()
  }

  edit place = @places[process]
  if named is not none { place.current = named }
  named_rank = rank(named)
  if place.furthest < named_rank {
    place.furthest = named_rank
    @reached_answers.clear()
    @passed_answers.clear()
  }

  place.current
}

// Returns the processes that have got as far as this step. With none, that's all who have spoken.
pub fn Progress.reached(edit self, step: Step?) -> ProcessSet {
  claim every process: Process { result.lists(process) == @has_reached(process, step) }
  claim identical(@places, old @places), @count_seen == old @count_seen

  // Only the last answer is kept. Every step may have a rare message, and a list can be long.
  if not @reached_answers.has(step) { @reached_answers.clear() }
  look_up(edit @reached_answers, @places, :reached, step)
}

// Returns the processes that have reached a later step than this one.
pub fn Progress.passed(edit self, step: Step?) -> ProcessSet {
  claim every process: Process { result.lists(process) == @has_passed(process, step) }
  claim identical(@places, old @places), @count_seen == old @count_seen

  look_up(edit @passed_answers, @places, :passed, step)
}

// Works the answer out and saves it, unless it's saved already.
fn look_up(edit answers: Answers, places: Places, reach: Reach, step: Step?) -> ProcessSet {
  proved require are_current(answers, places, reach)

  claim is_answer(result, places, reach, step), are_current(answers, places, reach)

  if answers.get(step) is some(answer) { return answer }

  mark = rank(step)
  answer = ProcessSet.of(match reach {
    :reached => places.filter_map((who, place) => if place.furthest < mark { none } else { who })
    :passed => places.filter_map((who, place) => if mark < place.furthest { who } else { none })
  })

  answers[step] = answer
  answer
}

test "a process that names an earlier step has still reached the later one" {
  var progress = Progress.new()
  expect progress.hear(3, none) is none
  expect progress.reached("9").is_empty()
  expect progress.hear(3, "10") == "10"
  expect progress.hear(3, "2") == "2"
  expect progress.hear(3, none) == "2"
  expect progress.reached("9").has(3)
}
