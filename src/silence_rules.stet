// README.md's rules for silence, for one process at a time.
part of silence

spec fn Silence.turnout(self, words: List<u8>) -> Int { @turnouts.get(words) else 0 }

// Half of the job has said this message, or an earlier one in the same words.
spec fn Silence.is_routine(self, topic: Topic, said_by: Int, job_size: Int) -> Bool {
  2 * said_by >= job_size or 2 * @turnout(topic.wording) >= job_size
}

// A routine wording's highest turnout goes on record, and no other changes.
pub spec fn Silence.has_counted(
  self,
  before: Silence,
  topic: Topic,
  said_by: Int,
  job_size: Int,
) -> Bool {
  every words: List<u8> {
    @turnout(words)
      == if words == topic.wording and before.is_routine(topic, said_by, job_size) {
        max(before.turnout(words), said_by)
      } else {
        before.turnout(words)
      }
  }
}

pub spec fn Silence.expects(
  self,
  process: Process,
  topic: Topic,
  said_by: Int,
  job_size: Int,
  progress: Progress,
) -> Bool {
  process < job_size
    and (@is_routine(topic, said_by, job_size) or not progress.has_reached(process, topic.step))
}

// The process said the message at least once, and has reached a later step.
spec fn Silence.is_done(self, process: Process, progress: Progress, roll: Roll) -> Bool {
  (@was_said_by_all(roll.topic) or roll.first_round.records(process))
    and progress.has_passed(process, roll.topic.step)
}

spec fn Silence.are_the_silent(self, named: ProcessSet, progress: Progress, roll: Roll) -> Bool {
  every process: Process {
    named.lists(process)
      == (@expects(process, roll.topic, roll.speakers.member_count(), roll.job_size, progress)
        and not roll.speakers.lists(process)
        and not @is_done(process, progress, roll))
  }
}

// The silent list that needn't be repeated is for this step, and has one of the batch's speakers.
pub spec fn Silence.has_named_any(self, step: Step?, batch: Batch) -> Bool {
  @last_named is some((named_in, named))
    and named_in == step
    and any process: Process { named.lists(process) and batch.speakers.has(process) }
}

// A list that's given out is remembered until one of its processes speaks in its step.
pub spec fn Silence.remembers(
  self,
  before: Silence,
  named: ProcessSet,
  step: Step?,
  batch: Batch,
) -> Bool {
  if named.runs.is_empty() {
    @last_named == (if before.has_named_any(step, batch) { none } else { before.last_named })
  } else {
    @last_named == (step, named)
  }
}
