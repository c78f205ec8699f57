// What the merger's claims say about the lines that it holds.
part of merger

spec fn lines_in(rounds: [Round]) -> Int { rounds.sum(round => round.held?.speakers.size else 0) }

pub spec fn Merger.lines_held(self) -> Int {
  @topics.entry_list().sum(entry => lines_in(entry.value))
    + @queue.items().count(waiting => waiting.item is :unlabeled(_))
}

pub spec fn Output.line_count(self) -> Int {
  match self {
    :message(message) => message.batch.speakers.size
    :unlabeled(_) => 1
  }
}

spec fn is_holding(rounds: [Round], position: Int) -> Bool {
  rounds.get(position) is some(round) and round.held is not none
}

spec fn is_queue_of(queue: [Waiting], topics: Map<Topic, List<Round>>) -> Bool {
  (every at, waiting in queue {
    if waiting.item is :round(topic, position) {
      topics.get(topic) is some(rounds)
        and is_holding(rounds, position)
        and every earlier in 0..at { queue[earlier].item != waiting.item }
    }
  })
    and every topic, rounds in topics {
      every position in 0..rounds.size {
        if is_holding(rounds, position) {
          any waiting in queue {
            waiting.item is :round(same, at) and same == topic and at == position
          }
        }
      }
    }
}

pub spec fn Round.records(self, process: Process) -> Bool {
  @written.lists(process) or (@held is some(batch) and batch.speakers.has(process))
}

// A process is in its first few rounds, and in each it's either held or written.
spec fn are_in_order(rounds: [Round], limit: Int) -> Bool {
  every at, round in rounds {
    (round.held is none or round.held?.speakers.size != 0) and every process: Process {
      if round.records(process) {
        process < limit
          and not (round.written.lists(process)
            and round.held is some(batch)
            and batch.speakers.has(process))
          and every earlier in 0..at { rounds[earlier].records(process) }
      }
    }
  }
}

spec fn Merger.limit(self) -> Int { @settings.process_count else processes.max_processes }

spec fn Merger.rounds_of(self, topic: Topic) -> [Round] { @topics.get(topic) else [] }

spec fn held_in(rounds: [Round], position: Int) -> [PrintedLine] {
  if rounds.get(position) is some(round) and round.held is some(batch) { batch.lines } else { [] }
}

spec fn is_written_in(rounds: [Round], position: Int, process: Process) -> Bool {
  rounds.get(position) is some(round) and round.written.lists(process)
}

spec fn largest_in(rounds: [Round], position: Int) -> Precedent {
  rounds.get(position)?.largest else Precedent {}
}

// The earlier one wins a tie, and a batch of under three lines doesn't count.
spec fn is_larger_of(kept: Precedent, earlier: Precedent, batch: Batch, fit: Fit) -> Bool {
  opaque
  if batch.speakers.size > max(earlier.line_count, 2) {
    if batch.sayings() returns sayings { summary.is_precedent_of(kept, sayings, fit) }
  } else {
    identical(kept, earlier)
  }
}

// Once everyone's line is written, no late one can come.
spec fn Round.keeps_larger(
  self,
  earlier: Precedent,
  batch: Batch,
  fit: Fit,
  count: ProcessCount?,
) -> Bool {
  opaque
  (count is some(known) and @written.member_count() == known)
    or is_larger_of(@largest, earlier, batch, fit)
}

// The line joins the round after those that have its process, and nothing else changes.
spec fn adds_line(before: [Round], after: [Round], process: Process, printed: [[u8]]) -> Bool {
  repeats = before.count(round => round.records(process))
  held_in(after, repeats) == held_in(before, repeats) + [PrintedLine { process, printed }]
    and every position: Int {
      (position == repeats or held_in(after, position) == held_in(before, position))
        and identical(largest_in(after, position), largest_in(before, position))
        and every other: Process {
          is_written_in(after, position, other) == is_written_in(before, position, other)
        }
    }
}

// The line is held under this topic, and under no other.
spec fn Merger.has_added(
  self,
  before: Merger,
  step: Step?,
  words: [u8],
  process: Process,
  printed: [[u8]],
) -> Bool {
  every topic: Topic {
    if topic.step == step and topic.wording == words {
      adds_line(before.rounds_of(topic), @rounds_of(topic), process, printed)
    } else {
      identical(@topics.get(topic), before.topics.get(topic))
    }
  }
}

// The round's speakers go on record, and nobody comes off it.
spec fn records_speakers(before: [Round], after: [Round], taken: Int) -> Bool {
  after.size == before.size and every position, round in before {
    if position == taken {
      after[position].held is none and every process: Process {
        after[position].written.lists(process) == round.records(process)
      }
    } else {
      identical(after[position], round)
    }
  }
}

// Every process has said each round, and only the one at `taken` is still to be written.
spec fn is_finished(rounds: [Round], taken: Int, count: Int?) -> Bool {
  every position, round in rounds {
    count is some(known)
      and (position == taken or round.held is none)
      and every process: Process { process >= known or round.records(process) }
  }
}

// Without a count, the job ends at the highest process heard so far.
spec fn Merger.job_size(self) -> Int { @settings.process_count else @progress.count_seen }

spec fn Round.said_by(self) -> Int { @written.member_count() + (@held?.speakers.size else 0) }

spec fn Merger.has_said(self, process: Process, topic: Topic) -> Bool {
  @silence.was_said_by_all(topic)
    or (@rounds_of(topic).first() is some(first) and first.records(process))
}

spec fn Merger.has_speakers_of(self, other: Merger) -> Bool {
  every topic: Topic {
    every process: Process {
      process >= @limit() or @has_said(process, topic) == other.has_said(process, topic)
    }
  }
}

// The process said the message at least once, and has reached a later step.
spec fn Merger.is_done_with(self, process: Process, topic: Topic) -> Bool {
  @has_said(process, topic) and @progress.has_passed(process, topic.step)
}

spec fn Merger.is_silent(self, process: Process, topic: Topic, round: Round) -> Bool {
  @silence.expects(process, topic, round.said_by(), @job_size(), @progress)
    and not round.records(process)
    and not @is_done_with(process, topic)
}

spec fn Merger.are_the_silent(self, named: ProcessSet, topic: Topic, round: Round) -> Bool {
  every process: Process { named.lists(process) == @is_silent(process, topic, round) }
}

// The list names all who are silent, unless the same list was given out and still stands.
spec fn Merger.names_the_silent(self, given: ProcessSet, topic: Topic, round: Round) -> Bool {
  @are_the_silent(given, topic, round)
    or (given.runs.is_empty()
      and @silence.last_named is some((step, named))
      and step == topic.step
      and @are_the_silent(named, topic, round))
}

// The output is the oldest that was waiting, and the rest wait as they did.
spec fn Merger.has_given(self, before: Merger, output: Output) -> Bool {
  oldest = before.queue.items().first() else return false
  @queue.items() == before.queue.items()[1..]
    and @progress.is_same_as(before.progress)
    and match oldest.item {
      :unlabeled(line) => output is :unlabeled(given)
        and given == line
        and identical(@topics, before.topics)
        and identical(@silence, before.silence)
      :round(topic, position) => output is :message(message)
        and @has_given_round(before, message, topic, position)
        and before.rounds_of(topic).get(position) is some(round)
        and @has_named_silent(before, message, topic, round)
    }
}

// The message has the round's lines. Its speakers stay on record, until every process has said
// every round of the topic.
spec fn Merger.has_given_round(
  self,
  before: Merger,
  message: Message,
  topic: Topic,
  position: Int,
) -> Bool {
  rounds = before.rounds_of(topic)
  message.step == topic.step
    and message.batch.lines == held_in(rounds, position)
    and message.is_late == (any process: Process { is_written_in(rounds, position, process) })
    and (records_speakers(rounds, @rounds_of(topic), position)
      or (not @topics.has(topic) and is_finished(rounds, position, @settings.process_count)))
    and every other: Topic {
      other == topic or identical(@topics.get(other), before.topics.get(other))
    }
}

// The silent are named, and the merger remembers that list until one of them speaks in its step.
// It also remembers how many spoke.
spec fn Merger.has_named_silent(
  self,
  before: Merger,
  message: Message,
  topic: Topic,
  round: Round,
) -> Bool {
  before.names_the_silent(message.silent, topic, round)
    and @silence.remembers(before.silence, message.silent, message.step, message.batch)
    and @silence.has_counted(before.silence, topic, round.said_by(), before.job_size())
}

// One more item waits, at the back. An unlabeled line is due at once.
spec fn Merger.has_queued(self, before: Merger, now: Duration) -> Bool {
  newest = @queue.items().last() else return false
  @queue.items() == before.queue.items() + [newest]
    and newest.deadline == if newest.item is :unlabeled(_) { now } else { now + @settings.wait }
}

spec fn Merger.is_overdue(self, now: Duration) -> Bool {
  @queue.items().first() is some(oldest) and oldest.deadline <= now
}

spec fn has_everyone(round: Round, count: Int?) -> Bool {
  count is some(known) and every process: Process { process >= known or round.records(process) }
}

// The oldest item's wait is over, or every process has said it.
spec fn Merger.is_ready(self, now: Duration) -> Bool {
  @is_overdue(now)
    or (@queue.items().first()?.item is some(:round(topic, position))
      and @rounds_of(topic).get(position) is some(round)
      and has_everyone(round, @settings.process_count))
}
