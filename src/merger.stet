// Aligns lines by model step and wording.
import ./batch { Batch }
import ./labels { Labeled }
import ./processes { Process }
import ./wording { Parts, Step }

// Lines can only merge if they have the same topic. There's no step before a process names one.
data Topic { step: Step?, wording: List<u8> }

// A process may say the same thing several times in a step, as a solver does. Its first line goes
// in the topic's first round, its second in the second, and so on.
type Round { held: Batch? = none }

type Waiting = round(Topic, position: Int) | unlabeled(List<u8>)

pub data Message { step: Step?, batch: Batch }
pub type Output = message(Message) | unlabeled(List<u8>)

pub type Merger {
  step_words: List<Text>,
  steps: Map<Process, Step> = Map(),
  topics: Map<Topic, List<Round>> = Map(),
  queue: Deque<Waiting> = Deque(),  // This is in the order of each message's first line.
}

pub fn Merger.new(take step_words: List<Text>) -> Merger { Merger { step_words } }

pub fn Merger.add(edit self, line: [u8]) {
  Labeled { process, text } = labels.read(line) else {
    @queue.push_back(:unlabeled(copy line))
    return
  }

  parts = wording.split(text, @step_words)
  if parts.step is some(named) { @steps[process] = named }
  topic = Topic { step: @steps.get(process), wording: parts.wording() }
  if hold(edit @topics.get_or_insert(topic, []), process, parts) is some(position) {
    @queue.push_back(:round(topic, position))
  }
}

// Puts the line in its round, and returns the round's position if it held nothing before.
fn hold(edit rounds: List<Round>, process: Process, parts: Parts) -> Int? {
  position = rounds.partition_point(round => round.has(process))
  if position == rounds.size { rounds.push(Round {}) }

  edit round = rounds[position]
  is_new = round.held is none
  if is_new { round.held = Batch.new(parts) }
  if edit round.held is some(batch) { batch.add(process, parts.numbers) }
  if is_new { position } else { none }
}

fn Round.has(self, process: Process) -> Bool {
  @held is some(batch) and batch.speakers.has(process)
}

pub fn Merger.take_oldest(edit self) -> Output? {
  match try @queue.pop_front() {
    :unlabeled(line) => :unlabeled(line)
    :round(topic, position) => {
      batch = @topics[topic][position].held.take() else panic("a queued round holds lines")
      :message(Message { step: topic.step, batch })
    }
  }
}
