// Decides who is named silent for a message. `Silence.name` applies these rules in turn:
//
// 1. Everyone is expected to say a routine message, which is one that half of the job has said in
//    the same words. A rare one, such as a warning, only shows up those that haven't reached its
//    step.
// 2. A process that has said the message once in this step, and has gone on to a later step, is let
//    off its repeats. A solver that converges sooner has fewer, and only a later step tells that
//    from a hang.
// 3. The same list isn't given twice running in a step, so a dead machine isn't named after each
//    message. But it's given again if one of them has spoken since, and so has hung anew.
part silence_rules

import ./batch { Batch }
import ./merger { Round, Topic }
import ./processes { Process, ProcessCount, ProcessSet }
import ./progress { Progress }
import ./step_set { StepSet }
import ./steps { Step }

// What the rules remember of earlier messages. There's a field for each rule.
pub type Silence {
  // The most processes that have said one message in each wording, if that was half of the job. A
  // job of unknown size grows, so it may not be half any more.
  pub readonly turnouts: Map<List<u8>, Int> = Map(),
  // For each wording, the steps in which everyone has said it, and the merger has forgotten it.
  pub readonly said_by_all: Map<List<u8>, StepSet> = Map(),
  pub readonly last_named: (Step?, ProcessSet)? = none,
}

// What the rules need to know of the message that's being written.
pub data Roll {
  topic: read Topic,
  job_size: ProcessCount,
  batch: read Batch,          // The lines that are being written.
  speakers: read ProcessSet,  // All who have said this repeat, in that batch or before.
  first_round: read Round,    // Whoever has said the message at all in this step is in here.
}

pub fn Silence.new() -> Silence {
  claim result.turnouts.is_empty(), result.said_by_all.is_empty(), result.last_named is none

  Silence {}
}

// Returns the processes to name after this message.
pub fn Silence.name(edit self, edit progress: Progress, roll: Roll) -> ProcessSet {
  claim progress.is_same_as(old progress), identical(@said_by_all, old @said_by_all)
  claim @has_counted(old self, roll.topic, roll.speakers.member_count(), roll.job_size)
  claim @remembers(old self, result, roll.topic.step, roll.batch)
  claim (old self).are_the_silent(result, old progress, roll)
    or (result.runs.is_empty()
      and old @last_named is some((step, named))
      and step == roll.topic.step
      and (old self).are_the_silent(named, old progress, roll))

  missing = @missing(edit progress, roll)
  silent = @unless_done(missing, edit progress, roll)
  @unless_just_named(silent, roll)
}

// Rule 1 gives those who are expected and haven't spoken.
fn Silence.missing(edit self, edit progress: Progress, roll: Roll) -> ProcessSet {
  spec said_by = roll.speakers.member_count()
  claim progress.is_same_as(old progress)
  claim @has_counted(old self, roll.topic, said_by, roll.job_size)
  claim every process: Process {
    result.lists(process)
      == ((old self).expects(process, roll.topic, said_by, roll.job_size, old progress)
        and not roll.speakers.lists(process))
  }

  turnout = max(@turnouts.get(roll.topic.wording) else 0, roll.speakers.size())
  if 2 * turnout < roll.job_size {
    return progress.reached(roll.topic.step).union(roll.speakers).others(roll.job_size)
  }

  @turnouts[roll.topic.wording] = turnout
  roll.speakers.others(roll.job_size)
}

// Rule 2 leaves out those that have finished their repeats.
fn Silence.unless_done(
  self,
  take missing: ProcessSet,
  edit progress: Progress,
  roll: Roll,
) -> ProcessSet {
  claim progress.is_same_as(old progress)
  claim every process: Process {
    result.lists(process)
      == ((old missing).lists(process) and not @is_done(process, old progress, roll))
  }

  if missing.is_empty() { return missing }
  never_spoke = if @was_said_by_all(roll.topic) {
    ProcessSet.new()
  } else {
    missing.without(roll.first_round.speakers())
  }

  if never_spoke == missing { return missing }
  never_spoke.union(missing.without(progress.passed(roll.topic.step)))
}

// Rule 3 gives nobody if the last list still stands.
fn Silence.unless_just_named(edit self, take silent: ProcessSet, roll: Roll) -> ProcessSet {
  claim @remembers(old self, result, roll.topic.step, roll.batch)
  claim if (old silent).runs.is_empty()
      or (old @last_named == (roll.topic.step, old silent)
        and not (old self).has_named_any(roll.topic.step, roll.batch)) {
    result.runs.is_empty()
  } else {
    identical(result, old silent)
  }

  step = roll.topic.step
  if @last_named is some((named_in, named))
      and named_in == step
      and roll.batch.speakers.any(process => named.has(process)) {
    @last_named = none
  }

  if silent.is_empty() or @last_named == (step, silent) { return ProcessSet.new() }
  @last_named = (step, silent)
  silent
}

// The merger calls this when it forgets a topic's rounds, so that rule 2 holds for a later repeat.
pub fn Silence.add_said_by_all(edit self, topic: Topic) {
  claim every other: Topic {
    @was_said_by_all(other) == (other == topic or (old self).was_said_by_all(other))
  }

  @said_by_all.get_or_insert(topic.wording, StepSet.new()).add(topic.step)
}

pub fn Silence.was_said_by_all(self, topic: Topic) -> Bool {
  @said_by_all.get(topic.wording) is some(said_in) and said_in.has(topic.step)
}
