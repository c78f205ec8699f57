// What the merger's claims say about the lines that it holds.
part of merger

spec fn lines_in(rounds: [Round]) -> Int { rounds.sum(round => round.held?.speakers.size else 0) }

pub spec fn Merger.lines_held(self) -> Int {
  @topics.entry_list().sum(entry => lines_in(entry.value))
    + @queue.items().count(waiting => waiting.item is :unlabeled(_))
}

pub spec fn Output.line_count(self) -> Int {
  match self {
    :message(message) => message.batch.speakers.size
    :unlabeled(_) => 1
  }
}

spec fn is_holding(rounds: [Round], position: Int) -> Bool {
  rounds.get(position) is some(round) and round.held is not none
}

spec fn is_queue_of(queue: [Waiting], topics: Map<Topic, List<Round>>) -> Bool {
  (every at, waiting in queue {
    if waiting.item is :round(topic, position) {
      topics.get(topic) is some(rounds)
        and is_holding(rounds, position)
        and every earlier in 0..at { queue[earlier].item != waiting.item }
    }
  })
    and every topic, rounds in topics {
      every position in 0..rounds.size {
        if is_holding(rounds, position) {
          any waiting in queue {
            waiting.item is :round(same, at) and same == topic and at == position
          }
        }
      }
    }
}
