// Aligns lines by model step and wording, and decides when each message has waited long enough.
part merger_rules, proofs/merger

import ./batch { Batch, PrintedLine }
import ./bounds { Bounds, Fit }
import ./formats { is_unspaced }
import ./labels { Labeled }
import ./processes { Process, ProcessCount, ProcessSet }
import ./progress { Progress }
import ./silence { Roll, Silence }
import ./steps { Step }
import ./summary { Precedent }
import ./wording { Parts }

// Lines can only merge if they have the same topic. There's no step before a process names one.
pub data Topic { step: Step?, wording: List<u8> }

// A process may say the same thing several times in a step, as a solver does. Its first line goes
// in the topic's first round, its second in the second, and so on. A round remembers whose lines
// it has written, so that a straggler's line can't slip into the next one.
pub type Round {
  written: ProcessSet = ProcessSet.new(),
  largest: Precedent = Precedent {},  // What's kept of the largest batch that it has written.
  held: Batch? = none,
}

type Item = round(Topic, position: Int) | unlabeled(List<u8>)
type Waiting { item: Item, deadline: Duration }

// A message is late if the same one was already written for other processes.
pub data Message {
  step: Step?,
  batch: Batch,
  fit: Fit,
  is_late: Bool,
  earlier: Precedent,  // The largest batch of those that were already written.
  silent: ProcessSet,
}

pub type Output = message(Message) | unlabeled(List<u8>)

// With no `process_count`, nothing shows that a message is complete, so each takes the whole wait.
pub data Settings {
  step_words: List<Text>,
  process_count: ProcessCount?,
  wait: Duration,
  bounds: Bounds = Bounds.new(),
}

// Its times are measured from any one start, and never go back.
pub type Merger {
  settings: Settings,
  progress: Progress = Progress.new(),
  topics: Map<Topic, List<Round>> = Map(),
  queue: Deque<Waiting> = Deque(),  // This is in the order of each message's first line.
  silence: Silence = Silence.new(),
}
  // Each round that holds lines is in the queue, once, so it comes out.
  claim is_queue_of(@queue.items(), @topics)
  claim every _, rounds in @topics { are_in_order(rounds, @limit()) }

pub fn Merger.new(take settings: Settings) -> Merger {
  claim result.lines_held() == 0, result.topics.is_empty(), result.silence.last_named is none
  claim result.silence.turnouts.is_empty(), result.silence.said_by_all.is_empty()

  Merger { settings }
}

pub fn Merger.add(edit self, line: [u8], now: Duration) {
  claim @lines_held() == (old self).lines_held() + 1

  // The line is held, with its numbers, under its wording and the step that it names. If it names
  // none, that's the one that its process named last.
  claim if labels.read(line) is some(labeled) and labeled.process < @limit() {
    if wording.split(labeled.text, @settings.step_words) returns parts {
      step = parts.step else (old @progress).step_of(labeled.process)
      @progress.has_heard(old @progress, labeled.process, parts.step)
        and @has_added(old self, step, parts.wording(), labeled.process, parts.numbers)
    }
  } else {
    identical(@topics, old @topics)
      and identical(@progress, old @progress)
      and @queue.items().last()?.item == :unlabeled(line)
  }

  claim identical(@silence, old @silence)

  // The wait runs from a message's first line, and no later line extends it.
  claim @queue.items() == (old @queue).items() or @has_queued(old self, now)

  if labels.read(line) is some(labeled) and @is_in_job(labeled.process) {
    @add_labeled(labeled, now)
  } else {
    @queue.push_back(Waiting { item: :unlabeled(copy line), deadline: now })
  }
}

fn Merger.is_in_job(self, process: Process) -> Bool {
  process < (@settings.process_count else processes.max_processes)
}

fn Merger.add_labeled(edit self, line: Labeled, now: Duration) {
  proved require line.process < @limit()

  claim if wording.split(line.text, @settings.step_words) returns parts {
    step = parts.step else (old @progress).step_of(line.process)
    @progress.has_heard(old @progress, line.process, parts.step)
      and @has_added(old self, step, parts.wording(), line.process, parts.numbers)
  }

  claim @lines_held() == (old self).lines_held() + 1
  claim @queue.items() == (old @queue).items() or @has_queued(old self, now)

  // The line changes nothing that's held for any other step.
  claim every topic: Topic {
    topic.step == @progress.step_of(line.process)
      or identical(@topics.get(topic), (old @topics).get(topic))
  }

  parts = wording.split(line.text, @settings.step_words)
  topic = Topic { step: @progress.hear(line.process, parts.step), wording: parts.wording() }
  if hold(edit @topics.get_or_insert(topic, []), line.process, parts) is some(position) {
    @queue.push_back(Waiting { item: :round(topic, position), deadline: now + @settings.wait })
  }
}

// Puts the line in its round, and returns the round's position if it held nothing before.
fn hold(edit rounds: List<Round>, process: Process, parts: Parts) -> Int? {
  proved require every number in parts.numbers { is_unspaced(number) }
  proved require are_in_order(rounds, processes.max_processes)

  claim adds_line(old rounds, rounds, process, parts.numbers)
  claim are_in_order(rounds, processes.max_processes)
  claim every limit: Int {
    if process < limit and are_in_order(old rounds, limit) { are_in_order(rounds, limit) }
  }

  claim lines_in(rounds) == lines_in(old rounds) + 1
  claim every at: Int {
    is_holding(rounds, at) == (is_holding(old rounds, at) or result == at)
  }

  claim if result is some(at) { not is_holding(old rounds, at) }

  position = rounds.partition_point(round => round.has(process))
  prove every at, round in rounds { round.records(process) == (at < position) }
  prove position == rounds.count(round => round.records(process))
  if position == rounds.size { rounds.push(Round {}) }

  edit round = rounds[position]
  is_new = round.held is none
  if is_new { round.held = Batch.new(parts) }
  if edit round.held is some(batch) { batch.add(process, parts.numbers) }
  if is_new { position } else { none }
}

fn Round.has(self, process: Process) -> Bool {
  claim result == @records(process)

  @written.has(process) or (@held is some(batch) and batch.speakers.has(process))
}

pub fn Round.speakers(self) -> ProcessSet {
  claim every process: Process { result.lists(process) == @records(process) }

  if @held is some(batch) { batch.processes().union(@written) } else { @written }
}

fn Round.speaker_count(self) -> Int { @written.size() + (@held?.speakers.size else 0) }

// Returns when `take_ready` will have something, if no more lines come.
pub fn Merger.deadline(self) -> Duration? {
  claim if result is some(due) { @is_ready(due) } else { @lines_held() == 0 }
  claim every time: Duration {
    if @is_overdue(time) { result is some(due) and due <= time }
  }

  @queue.first()?.deadline
}

// Returns the oldest output, if everyone has said it or its wait is over. A newer one stays behind
// it, to keep the log in order.
pub fn Merger.take_ready(edit self, now: Duration) -> Output? {
  claim @lines_held() == (old self).lines_held() - (result?.line_count() else 0)

  // It comes out neither early nor late.
  claim (result is not none) == (old self).is_ready(now)
  claim if result is some(output) {
    @has_given(old self, output)
  } else {
    identical(self, old self)
  }

  oldest = try @queue.first()
  proof if oldest.item is :round(topic, position) {
    complete_round_has_all(@topics[topic], position, @settings.process_count)
  }

  is_complete = oldest.item is :round(topic, position)
    and @topics[topic][position].speaker_count() == @settings.process_count
  if is_complete or oldest.deadline <= now { @take_oldest() } else { none }
}

pub fn Merger.take_oldest(edit self) -> Output? {
  claim @lines_held() == (old self).lines_held() - (result?.line_count() else 0)

  // So calling it until it returns none gives out every line.
  claim (result is none) == (old @queue).is_empty()
  claim if result is none { @lines_held() == 0 }

  // Nobody is called silent for a message that they said, whether now or before.
  claim if (old @queue).items().first()?.item is some(:round(topic, position)) {
    result is some(:message(message)) and message.step == topic.step and every process: Process {
      if message.silent.lists(process) {
        not message.batch.speakers.has(process)
          and not (old @topics)[topic][position].written.lists(process)
      }
    }
  }

  // A process only counts as named in a step while the last word on it there is that it's silent.
  claim if result is some(:message(message)) {
    not @silence.has_named_any(message.step, message.batch)
  }

  // A message comes with the largest batch that was written before it. While anyone has yet to
  // speak, the larger of the two is kept.
  claim if (old @queue).items().first()?.item is some(:round(topic, position)) {
    round = (old @topics)[topic][position]
    result is some(:message(message))
      and identical(message.earlier, round.largest)
      and if @rounds_of(topic).get(position) is some(kept) {
        kept.keeps_larger(round.largest, message.batch, message.fit, @settings.process_count)
      }
  }

  // It comes with the bounds for its wording, whether it's late or not.
  claim if (old @queue).items().first()?.item is some(:round(topic, _)) {
    if (old @settings).bounds.fit(topic.wording) returns expected {
      result is some(:message(message)) and identical(message.fit, expected)
    }
  }

  // Who has said a message is still known after its topic is forgotten.
  claim @has_speakers_of(old self)

  claim if result is some(output) { @has_given(old self, output) }

  match (try @queue.pop_front()).item {
    :unlabeled(line) => :unlabeled(line)
    :round(topic, position) => {
      fit = @settings.bounds.fit(topic.wording)
      edit rounds = @topics[topic]
      is_late = not rounds[position].written.is_empty()
      earlier = copy rounds[position].largest
      batch = rounds[position].take_held(fit, @settings.process_count)
      roll = Roll {
        topic,
        job_size: @settings.process_count else @progress.count_seen,
        batch,
        speakers: rounds[position].written,
        first_round: rounds[0],
      }

      silent = @silence.name(edit @progress, roll)

      // Writing the round didn't change who is silent for it. Saying so shortens the search.
      spec before = (old @topics)[topic][position]
      prove (old self).names_the_silent(silent, topic, before)
        and @silence.has_counted(old @silence, topic, before.said_by(), (old self).job_size())

      @forget_if_finished(topic, position)
      :message(Message { step: topic.step, batch, fit, is_late, earlier, silent })
    }
  }
}

fn Round.take_held(edit self, fit: Fit, count: ProcessCount?) -> Batch {
  proved require @held is not none

  claim @held is none and identical(some(result), old @held)
  claim every process: Process { @written.lists(process) == (old self).records(process) }
  claim if (every process: Process {
    not (result.speakers.has(process) and (old @written).lists(process))
  }) {
    @written.member_count() == (old self).said_by()
  }

  claim @keeps_larger(old @largest, result, fit, count)

  batch = @held.take() else panic("a queued round holds lines")
  @written = @written.union(batch.processes())
  if not @is_written_for(count) { keep_if_larger(edit @largest, batch, fit) }
  batch
}

// A batch that's too small to have a norm isn't kept, since it could never judge another.
fn keep_if_larger(edit largest: Precedent, batch: Batch, fit: Fit) {
  claim is_larger_of(largest, old largest, batch, fit)

  size = batch.speakers.size
  if size > largest.line_count and size >= summary.min_values_for_norm {
    largest = Precedent.of(batch.sayings(), fit)
  }
}

// Once every process's lines are written in every round, it's enough to know that all have said it.
fn Merger.forget_if_finished(edit self, topic: Topic, just_written: Int) {
  proved require 0 <= just_written < @rounds_of(topic).size

  claim @lines_held() == (old self).lines_held()
  claim identical(@topics, old @topics)
    or (not @topics.has(topic)
      and is_finished((old self).rounds_of(topic), -1, @settings.process_count))
  claim every other: Topic {
    other == topic or identical(@topics.get(other), (old @topics).get(other))
  }

  claim @has_speakers_of(old self)

  // Rounds mostly finish in order, so looking on from this one soon finds any that hasn't.
  rounds = @topics[topic]
  count = @settings.process_count
  if not rounds[just_written..].all(round => round.is_written_for(count)) { return }
  if not rounds[..just_written].all(round => round.is_written_for(count)) { return }

  proof full_rounds_are_finished(rounds, count)
  _ = @topics.swap_remove(topic)
  @silence.add_said_by_all(topic)
}

fn Round.is_written_for(self, count: ProcessCount?) -> Bool {
  @held is none and @written.size() == count
}
